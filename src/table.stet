part of recordlocks

// Knows every descriptor that the program has open. Provide one, in `main`. Tasks can share it.
pub shared type LockTable { files: Map<FileKey, SharedFile> = Map(), last_number: Size = 0 }
  claim every key, file in @files {
    every number, descriptor in file.descriptors {
      descriptor.file == key and descriptor.number == number and number <= @last_number
    }
  }

// What all the descriptors of one file share. They're keyed by number.
type SharedFile { descriptors: Map<Int, Descriptor> = Map() }

pub fn LockTable.new() -> LockTable { LockTable {} }

fn LockTable.is_open(self, descriptor: Descriptor) -> Bool {
  @files.get(descriptor.file) is some(file)
    and file.descriptors.get(descriptor.number) == descriptor
}

fn LockTable.check_open(self, descriptor: Descriptor) fails Error {
  if not @is_open(descriptor) { fail descriptor.error(:closed) }
}

pub LockTable is Locks {
  fn open(edit self, name: Str, access: Access) -> Descriptor fails Error uses Files {
    claim if succeeds {
      last Files.open returned answer and answer == :ok(result.file)
    }

    claim if succeeds { @is_open(result) and not (old self).is_open(result) }
    claim if succeeds {
      every other: Descriptor {
        other == result or @is_open(other) == (old self).is_open(other)
      }
    }

    claim if fails { identical(self, old self) }

    number = @last_number + 1
    key = match Files.open(number, name, access) {
      :ok(key) => key
      :number_taken => fail Error { name, reason: :second_table }
      :failed(error) => fail Error { name, reason: :system(error) }
    }

    descriptor = Descriptor { number, name, access, file: key }
    @last_number = number
    @files.get_or_insert(key, SharedFile {}).descriptors[number] = descriptor
    descriptor
  }

  fn close(edit self, descriptor: Descriptor) fails Error uses Files {
    claim not @is_open(descriptor)
    claim every other: Descriptor {
      other == descriptor or @is_open(other) == (old self).is_open(other)
    }

    @check_open(descriptor)
    edit file = @files[descriptor.file]
    _ = file.descriptors.swap_remove(descriptor.number)
    if file.descriptors.is_empty() { _ = @files.swap_remove(descriptor.file) }
    if Files.close(descriptor) is :failed(error) { fail descriptor.error(:system(error)) }
  }

  fn descriptors(self, descriptor: Descriptor) -> List<Descriptor> fails Error {
    @check_open(descriptor)
    @files[descriptor.file].descriptors.values().sorted_by(other => other.number)
  }
}
