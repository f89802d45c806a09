# A name has to stay inside the folder, and be in its plainest form.
open inbox create => ok
open ../inbox create => system: invalid
open ./inbox read => system: invalid
open /inbox create => system: invalid
open inbox/ write => system: invalid
open .. read => system: invalid
open .inbox.0123456789abcdef.saving~ create => system: invalid
open .inbox.saving~ create => ok
open ... create => ok

# Its folders have to exist.
open archive/may create => system: missing
open inbox/may create => system: not_folder
$ mkdir archive
open archive/may read => system: missing
open archive/may create => ok
open archive//may read => system: invalid
open archive/../inbox read => system: invalid

# A folder opens, but only with `read`.
open archive write => system: is_folder
open archive create => system: is_folder
open archive read => ok
read archive => system: is_folder
close archive => ok
open . create => system: invalid
open . read => ok
