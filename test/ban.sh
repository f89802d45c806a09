#!/bin/sh
set -e
# Adds the package to a new program, as an untrusted package, and checks that the program can ban
# the override and that there's no other way to reach it, such as through a copy of the table.
# It also checks who may wait for a lock, or pass one.
package=$PWD
app=$(mktemp -d)
trap 'rm -rf "$app"' EXIT
cd "$app"
mkdir src
head -n 1 "$package/package.stet" > package.stet

# Writes a program that ends with this statement.
program() {
  cat > src/main.stet <<END
import acme/recordlocks { DiskFiles, Files, LockTable, Locks }
import grants

fn main() {
  with Files = DiskFiles.new(grants.writable("mail")), Locks = LockTable.new() {
    inbox = Locks.open("inbox", :create)
    $1
  }
}
END
}

builds() { stet build --dev -o app > log 2>&1 || { cat log; exit 1; }; }

is_refused_with() {
  if stet build --dev -o app > log 2>&1; then echo "it built, without: $1"; exit 1; fi
  grep -q "$1" log || { cat log; exit 1; }
}

stet add "$package" acme/recordlocks > /dev/null
printf '  may use files, tasks\n\nlimits\n  may edit mail\n' >> package.stet
program '_ = recordlocks.close_dropping_locks(inbox)'
builds

echo '  nobody may use acme/recordlocks.close_dropping_locks' >> package.stet
is_refused_with 'over-limits.*close_dropping_locks'
program '_ = Locks.force_close(inbox)'
is_refused_with 'force_close.*internal'
program '_ = Files.close(inbox)'
is_refused_with 'close.*internal'
program 'var locks = LockTable.new(); _ = locks.force_close(inbox)'
is_refused_with 'not-public.*force_close'
program 'locks = LockTable.new(); with Locks = copy locks { Locks.close(inbox) }'
is_refused_with "LockTable.*can't be copied"
program '_ = Files.hand_back(inbox)'
is_refused_with 'hand_back.*internal'
program 'Files.close_handed_back(inbox.file)'
is_refused_with 'close_handed_back.*internal'

program 'Locks.hand_back(Locks.open("inbox", :read)); Locks.close(inbox)'
builds
mkdir mail
./app
test -f mail/inbox

program 'recordlocks.wait_for_lock(inbox, recordlocks.whole_file, :exclusive, 1s)'
builds
./app
program 'Locks.pass(inbox, Locks.open("inbox", :write), recordlocks.whole_file)'
builds
./app
program '_ = Locks.take_turn(inbox)'
is_refused_with 'take_turn.*internal'

# Writes a folder of the given kind, trusted or restricted, that calls a function with these arguments.
cp package.stet without_helper
helper() {
  mkdir -p helper
  cat > helper/helper.stet <<END
pub module

import acme/recordlocks { Descriptor, Error, Locks, whole_file }

pub fn take_lock(inbox: Descriptor) fails Error uses Locks, $2, tasks { $2($3) }
END
  { head -n 1 without_helper; printf "\nfolder helper $1\n"; tail -n +2 without_helper; } > package.stet
}

# The same code may wait for a lock, or pass one, as may take a plain one.
program 'helper.take_lock(inbox)'
sed -i '1i import helper' src/main.stet
untrusted='restricted\n  may use files, tasks, recordlocks.Locks'
helper trusted Locks.lock 'inbox, whole_file, :shared'
builds
helper trusted recordlocks.wait_for_lock 'inbox, whole_file, :shared, 1s'
builds
helper trusted Locks.pass 'inbox, inbox, whole_file'
builds
helper "$untrusted" Locks.pass 'inbox, inbox, whole_file'
is_refused_with 'package-not-granted.*Locks.pass'
helper "$untrusted" Locks.lock 'inbox, whole_file, :shared'
is_refused_with 'package-not-granted.*Locks.lock'
helper "$untrusted" recordlocks.wait_for_lock 'inbox, whole_file, :shared, 1s'
is_refused_with "wait_for_lock, and no .may. line can grant it"
