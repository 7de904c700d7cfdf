#!/bin/sh
# Tests the built program, $PROGRAM, with real files. It runs in an empty folder.
set -eu

printf '# backbone\nmtu=1500\nimport = OLD\n' > original
cp original config
chmod 660 config

"$PROGRAM" start 'mtu = 9000' 'no import' > out
grep -qx 'mtu=9000' config

# Colleagues in the file's group can still write it, and the ledger too.
test "$(stat -c %a config .trial-ledger | sort -u)" = 660

"$PROGRAM" undo 1 > out
cmp original config
