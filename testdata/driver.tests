// Replays each transcript on the package's fake, and on DiskFiles over std's fake disk.
// test/transcripts.py replays the same ones on a real disk, so the three can't drift apart.
//
// A line is a call and its answer, or a `$` and what another program does to the folder.
import system { Disk, FakeDisk, Fs }
import unix { FileControl, FileInfo }
import /tests/helpers/disks { Setup, on_disk }
import /tests/helpers/worlds { DiskWorld, FakeWorld, World }

const transcripts = embed "transcripts/"

fn run_outside<W: World>(world: W, command: [Text]) {
  match command {
    ["mkdir", name] => world.add_folder(name)
    ["rm", name] => world.remove(name)
    ["ln", from, to] | ["ln", "-f", from, to] => world.add_hard_link(from, to)
    else => panic("no such command")
  }
}

fn replay_each<W: World>(world: W) {
  (_, transcript) = transcripts[each(0..transcripts.size)]
  var descriptors = Map<Text, Descriptor>()
  for line in transcript.utf8_lossy().lines() {
    if line.is_blank() or line.starts_with("#") { continue }
    if line.strip_prefix("$") is some(command) {
      run_outside(world, words_of(command))
    } else {
      (call, _) = line.cut_text(" => ")
      expect "{call} => {answer_to(words_of(call), edit descriptors)}" == line
    }
  }
}

test "the fake gives each transcript's answers" with recordlocks { replay_each(FakeWorld {}) }

test "DiskFiles gives each transcript's answers"
    with Fs, Disk, FileInfo, FileControl = FakeDisk.new() {
  with Setup = on_disk() { replay_each(DiskWorld {}) }
}
