# A file works as usual while it has any name.
open inbox create => ok
open inbox write as spare => ok
open inbox read as reader => ok
lock inbox 0 5 exclusive => ok
$ ln inbox alias
$ rm inbox
write inbox 0 one => ok
sync inbox => ok

# Once it has none, what's written can't be made durable, so a writer's sync fails.
$ rm alias
write inbox 0 two => ok
sync reader => ok
sync inbox => system: missing

# That descriptor can change nothing more. It still reads, and its locks work as before.
write inbox 0 six => system: missing
resize inbox 1 => system: missing
sync inbox => system: missing
size inbox => 3
read inbox => two
lock inbox 7 9 exclusive => ok
count inbox => 2
lock spare 0 1 shared => inbox: locked by this program: bytes 0..5 exclusive, held by descriptor 1 (inbox)
unlock inbox 0 9 => ok

# Its close reports the failure again, and closes it. Other descriptors are unaffected.
close inbox => system: missing
close inbox => inbox: the descriptor is closed
write spare 0 ten => ok
read reader => ten
close spare => ok
close reader => ok

# It's the same if another file takes the last name.
open inbox create as old => ok
open draft create => ok
$ ln -f draft inbox
sync draft => ok
sync old => system: missing
close old => system: missing
