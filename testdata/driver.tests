// Replays each transcript on the package's fake, and on DiskFiles over std's fake disk.
// test/transcripts.py replays the same ones on a real disk, so the three can't drift apart.
//
// A line is a call and its answer, or a `$` and what another program does to the folder.
import file_details
import recordlocks { FakeFiles }
import system { Disk, FakeDisk, Fs }
import unix { FileControl, FileInfo }

const transcripts = embed "transcripts/"

fn replay_each(run_outside: fn([Text]) fails io.Error) {
  (_, transcript) = transcripts[each(0..transcripts.size)]
  var descriptors = Map<Text, Descriptor>()
  for line in transcript.utf8_lossy().lines() {
    if line.is_blank() or line.starts_with("#") { continue }
    if line.strip_prefix("$") is some(command) {
      run_outside(words_of(command))
    } else {
      (call, _) = line.cut_text(" => ")
      expect "{call} => {answer_to(words_of(call), edit descriptors)}" == line
    }
  }
}

test "the fake gives each transcript's answers" {
  with Files = FakeFiles.new(), Locks = LockTable.new() {
    replay_each(words => match words {
      ["mkdir", name] => Files.add_folder(name)
      ["rm", name] => Files.remove(name)
      ["ln", from, to] | ["ln", "-f", from, to] => Files.add_hard_link(from, to)
      else => panic("no such command")
    })
  }
}

test "DiskFiles gives each transcript's answers"
    with Fs, Disk, FileInfo, FileControl = FakeDisk.new() {
  with Files = DiskFiles.new(grants.writable(".")), Locks = LockTable.new() {
    replay_each(words => match words {
      ["mkdir", name] => io.make_folders("./{name}")
      ["rm", name] => io.remove("./{name}")
      ["ln", from, to] => file_details.make_hard_link("./{from}", "./{to}")
      ["ln", "-f", from, to] => {
        io.remove("./{to}")
        file_details.make_hard_link("./{from}", "./{to}")
      }
      else => panic("no such command")
    })
  }
}
