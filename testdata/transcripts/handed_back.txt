# Only a descriptor's own locks keep it from being handed back.
open inbox create as first => ok
open inbox read as keeper => ok
lock first 0 5 shared => ok
lock keeper 0 1 shared => ok
hand_back first => inbox: closing it would drop locks: bytes 0..1 shared, held by descriptor 1 (inbox) and descriptor 2 (inbox); bytes 1..5 shared, held by descriptor 1 (inbox)
unlock first 0 5 => ok

# A later open has the access that it asks for, and a number of its own.
open inbox write => ok
write inbox 0 old => ok
hand_back inbox => ok
size inbox => inbox: the descriptor is closed
open inbox read => ok
write inbox 0 new => inbox: it's only open for reading
hand_back inbox => ok
open inbox write as second => ok
lock second 5 6 exclusive => ok
lock keeper 5 6 shared => inbox: locked by this program: bytes 5..6 exclusive, held by descriptor 5 (inbox)
unlock second 5 6 => ok

# It goes by what has the name now.
open inbox write => ok
hand_back inbox => ok
$ rm inbox
open inbox write => system: missing
open inbox create => ok
size inbox => 0
count inbox => 0

# A failed sync is reported, whether or not the close is put off.
sync first => system: missing
sync second => system: missing
hand_back first => system: missing
hand_back second => system: missing
hand_back first => inbox: the descriptor is closed
hand_back second => inbox: the descriptor is closed
count keeper => 1
read keeper => old
unlock keeper 0 1 => ok
hand_back keeper => ok
