#!/bin/sh
# Saves the configuration and the script in place, while they are being read.
set -eu
umask 022
. "$(dirname "$0")/helpers.sh"

trap 'rm -f config .trial-*' EXIT  # This makes any watcher exit.

echo "The saves log nothing, and a later edit survives the trial."
printf 'interface eth0 mtu = 1500\ninterface eth0 speed = auto\n' > config
trial start --for 1h 'interface eth0 mtu = 9000' > out
cp config same
(
  for _ in $(seq 1000); do cp same config; sleep 0.005; done
  for _ in $(seq 1000); do cp -p same config; done  # These leave the same time of modification.
  touch saved
) &
until [ -e saved ]; do trial status > out; done
trial log > out
if grep -m 3 -A 2 'by hand' out; then exit 1; fi
flock . sed -i 's/auto/10G/' config
trial undo 1 > out
printf 'interface eth0 mtu = 1500\ninterface eth0 speed = 10G\n' | cmp - config

# Starts a trial, which has to be either running or refused with the reason.
n=0
try_trial() {
  n=$((n + 1))
  code=0
  trial start --for 1h "count = $n" > out 2> errors || code=$?
  case $code in
    0) grep -qx "count = $n" running || { echo "trial $n counts as applied, but isn't running"; exit 1; } ;;
    5) grep -q 'still writing it' errors ;;
    *) cat errors; exit 1 ;;
  esac
}

# The shell reads a script that's this long in pieces, and only its last line loads anything.
{ echo 'touch began; while [ -e hold ]; do sleep 0.05; done'; seq 5000 | sed 's/^/# /'; echo 'cp "$1" running'; } > whole
touch running

echo "However much of the script its writer has written, the run fails."
for size in 0 5 1000 $(wc -c < whole); do
  exec 3> apply
  head -c "$size" whole >&3
  try_trial 3>&-
  test $code = 5
  exec 3>&-
done

echo "A save that begins during a run doesn't cut it short."
try_trial
rm began
touch hold
try_trial &
wait_for test -e began
exec 3> apply
rm hold
wait $!
cat whole >&3
exec 3>&-
n=$((n + 1))

echo "Whenever a save lands, a trial only counts as applied if it's running."
rm saved
(until [ -e saved ] || ! [ -e config ]; do cp -p whole apply; cp -p whole apply; sleep 0.02; done) &
for _ in $(seq 40); do try_trial; done
touch saved
wait

echo "Renaming a new script into place fails no run."
rm saved
(until [ -e saved ] || ! [ -e config ]; do cp whole new; mv new apply; sleep 0.1; done) &
for _ in $(seq 20); do try_trial; test $code = 0; done
touch saved
wait
