#!/bin/sh
# Edits a value of 8,000 words. Each command should take well under a second, and is given 10 for a
# busy machine.
set -eu

trap 'rm -f config .trial-*' EXIT  # This makes any watcher exit.
trial() { timeout -s KILL 10 "$PROGRAM" "$@" > out || { echo "$1 failed or took too long"; exit 1; }; }

echo "Adding a prefix to a long list, by hand or on trial, doesn't hold up an expiry."
list="prefix-list CUSTOMERS =$(seq 0 7999 | awk '{ printf " 10.%d.%d.0/24", $1 / 256, $1 % 256 }')"
echo "$list" > config
trial start --for 2s 'interface eth0 mtu = 9000'
flock . sed -i '1s|$| 203.0.113.0/24|' config
timeout 12 sh -c 'while grep -q 9000 config; do sleep 0.1; done' || { echo "it's still on trial"; exit 1; }
trial start "$list 203.0.113.0/24 198.51.100.0/24"
