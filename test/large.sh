#!/bin/sh
# Runs each command on a configuration of 100,000 settings, with changes of 10,000, and then
# applies a trial and its undo.
set -eu

awk 'BEGIN { for (n = 0; n < 100000; n++) print "neighbor peer" n " import = OLD" }' > config
cp config original
trap 'rm -f config .trial-*' EXIT  # This makes any watcher exit.

set -- $(awk 'BEGIN { for (n = 0; n < 10000; n++) print "LIST" n "=10.0." int(n / 256) "." n % 256 }')
"$PROGRAM" start --for 1h "$@" > out
"$PROGRAM" start --for 1h 'neighbor peer99999 import = LIST7' > out
grep -q 'relies on 1' out

# The lock keeps a watcher from finding one of these saves before the other.
exec 3< .
flock 3

# Each of the trial's settings gets a second line, and half of those have another value.
printf '%s\n' "$@" | sed '1~2s/$/:514/' >> config

# Half of these edits by hand rely on the trial.
sed -i -E 's/^(neighbor peer([0-9]{0,3}[02468]) import) = OLD/\1 = LIST\2/
  s/^(neighbor peer[0-9]{0,3}[13579] import) = OLD/\1 = OTHER/' config
exec 3<&-
"$PROGRAM" status > out
"$PROGRAM" extend 1 2h > out
"$PROGRAM" extend 1 30m > out
"$PROGRAM" confirm 2 > out || test $? = 3
"$PROGRAM" undo 1 > out
"$PROGRAM" log > out
sed -E 's/^(neighbor peer[0-9]{0,3}[13579] import) = OLD/\1 = OTHER/' original | cmp - config

echo 'cp "$1" running' > apply
chmod 644 apply
"$PROGRAM" start --for 1h "$@" > out
cmp config running
"$PROGRAM" undo 5 > out
cmp config running
