#!/bin/sh
# Edits a value of 8,000 words. Each command should take well under a second, and is given 10 for a
# busy machine.
set -eu

trap 'rm -f config .trial-*' EXIT  # This makes any watcher exit.
trial() { timeout -s KILL 10 "$PROGRAM" "$@" > out || { echo "$1 failed or took too long"; exit 1; }; }

echo "Adding a prefix to a long list, by hand or on trial, doesn't hold up an expiry."
list="prefix-list CUSTOMERS =$(seq 0 7999 | awk '{ printf " 10.%d.%d.0/24", $1 / 256, $1 % 256 }')"
echo "$list" > config
trial start --for 2s 'interface eth0 mtu = 9000'
flock . sed -i '1s|$| 203.0.113.0/24|' config
timeout 12 sh -c 'while grep -q 9000 config; do sleep 0.1; done' || { echo "it's still on trial"; exit 1; }
trial start "$list 203.0.113.0/24 198.51.100.0/24"

# words FORMAT FIRST: 8,000 different words, each made of two numbers.
words() { seq "$2" $(($2 + 7999)) | awk -v format="$1" '{ printf format, $1 / 256, $1 % 256 }'; }

echo "Whatever the words are, every way of changing them is as quick."
for format in '10.%d.%d.0/24 ' '10.0.%d.%d,' '10.%d.%d.1:53 ' '1::%x:%x ' 'L%d-%d ' 'vlan %d%03d ' \
  'a://%d@%d ' '1.1.%d.%d:1:' '%d.%d #'; do
  for name in 'filter F hosts' 'interface lo0 address'; do
    echo "$name = $format"
    rm -f .trial-*
    first=$(words "$format" 0)
    second=$(words "$format" 4000)
    printf '%s\n' "$name = $first" "route R via = $first" > config

    # These share words with the other settings, and then leave a trial the only one to have them.
    trial start "other $name = $first"
    trial start "$name = $second"
    trial start "no $name"
    trial start "route R via = $second"
    printf '%s\n' "other $name = $second" "route S via = $first" "route R via = a $second" >> config
    trial status
    trial undo 2
    trial confirm 1
    trial log
  done
done
