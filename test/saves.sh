#!/bin/sh
# Saves the same contents in place over and over, while commands read them.
set -eu

trial() { "$PROGRAM" "$@"; }
trap 'rm -f config .trial-*' EXIT  # This makes any watcher exit.

echo "The saves log nothing, and a later edit survives the trial."
printf 'interface eth0 mtu = 1500\ninterface eth0 speed = auto\n' > config
trial start --for 1h 'interface eth0 mtu = 9000' > out
cp config same
(
  for _ in $(seq 1000); do cp same config; sleep 0.005; done
  for _ in $(seq 1000); do cp -p same config; done  # These leave the same time of modification.
  touch saved
) &
until [ -e saved ]; do trial status > out; done
trial log > out
if grep -m 3 -A 2 'by hand' out; then exit 1; fi
flock . sed -i 's/auto/10G/' config
trial undo 1 > out
printf 'interface eth0 mtu = 1500\ninterface eth0 speed = 10G\n' | cmp - config
