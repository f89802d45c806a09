// An importer for the scripts in test/. It makes the call on each line of its input, on the files
// in data/, and answers with one line.
import grants
import io
import recordlocks {
  Access, Descriptor, DiskFiles, Error, Files, LockTable, Locks, Mode, Offset, Range, whole_file,
}

fn main() {
  var descriptors = Map<Text, Descriptor>()
  with Files = DiskFiles.new(grants.writable("data")), Locks = LockTable.new() {
    io.each_stdin_line(line => {
      Console.print(answer_to(words_of(line.utf8_lossy()), edit descriptors))
    })
  }
}

fn words_of(line: Str) -> List<Text> { line.words().map(word => Text(word)) }

fn answer_to(words: [Text], edit descriptors: Map<Text, Descriptor>) -> Text {
  run(words, edit descriptors) catch Error(error) {
    if error.reason is :system(cause) { "system: {cause.name}" } else { "{error}" }
  }
}

fn run(words: [Text], edit descriptors: Map<Text, Descriptor>) -> Text {
  match words {
    // Later lines refer to a descriptor by its name, unless it's given a label.
    ["open", name, access] => descriptors[name] = open(name, access)
    ["open", name, access, "as", label] => descriptors[label] = open(name, access)
    ["lock", name, start, end, mode] => Locks.lock(
      descriptors[name],
      range(start, end),
      Mode.from_name(mode) else panic("no such mode"),
    )
    ["unlock", name, start, end] => Locks.unlock(descriptors[name], range(start, end))
    ["pass", giver, receiver, start, end] =>
      Locks.pass(descriptors[giver], descriptors[receiver], range(start, end))
    ["pass_back_and_forth", a, b, count] => for _ in 0..offset(count) {
      Locks.pass(descriptors[a], descriptors[b], whole_file)
      Locks.pass(descriptors[b], descriptors[a], whole_file)
    }
    ["close", name] => Locks.close(descriptors[name])
    ["hand_back", name] => Locks.hand_back(descriptors[name])
    ["close_in_second_table", name] => close_in_second_table(descriptors[name])
    ["force", name] => _ = recordlocks.close_dropping_locks(descriptors[name])
    ["write", name, at, text] => Locks.write(descriptors[name], offset(at), text)
    ["resize", name, size] => Locks.resize(descriptors[name], offset(size))
    ["sync", name] => Locks.sync(descriptors[name])
    ["size", name] => return "{Locks.size(descriptors[name])}"
    ["read", name] => return Locks.read(descriptors[name], whole_file).utf8_lossy()
    ["count", name] => return "{Locks.held(descriptors[name]).size}"
    // What a careless library does.
    ["peek", name] => _ = io.read("data/{name}")
    else => panic("no such command")
  }

  "ok"
}

fn open(name: Str, access: Str) -> Descriptor {
  Locks.open(name, Access.from_name(access) else panic("no such access"))
}

fn close_in_second_table(descriptor: Descriptor) {
  with Files = DiskFiles.new(grants.writable("data")), Locks = LockTable.new() {
    _ = Locks.open(descriptor.name, descriptor.access)
    Locks.close(descriptor)
  }
}

fn offset(word: Str) -> Offset { Offset(word.to_int() else panic("not a number")) }

fn range(start: Str, end: Str) -> Range { Range(offset(start), offset(end)) }
