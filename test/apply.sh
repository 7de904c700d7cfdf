#!/bin/sh
# Tests the built program, $PROGRAM, with real scripts, daemons, hangups and crashes.
set -eu
umask 022
. "$(dirname "$0")/helpers.sh"

is_idle() { [ -z "$(processes)" ]; }
has_ended() { ! [ -e "/proc/$(cat "$1")/cwd" ]; }

# Stopping them first keeps any from seeing the others go.
crash() {
  kill -STOP $(processes) 2> /dev/null || true
  kill -KILL $(processes) 2> /dev/null || true
}

# A run that hangs takes 30 s, so it has a folder of its own beside the other tests.
mkdir hung
(
  cd hung
  trap crash EXIT
  echo 'mtu = 1500' > config
  cat > apply << 'END'
if grep -q 9000 "$1"; then setsid sleep 100 & echo $! > child; yes waiting; fi
cp "$1" running
END
  expect_exit 5 trial start 'mtu = 9000'
  grep -q 'timed out after 30s' errors
  test "$(grep -c '^w' errors)" = 20
  has_ended child
  test "$(cat running)" = 'mtu = 1500'
  echo "A script that hangs is killed, with what it started, and the system is restored."
) &
hung=$!

trap crash EXIT
echo 'mtu = 1500' > original
cp original config
chmod 640 config

echo "The script gets no input, and one private copy that it can find from anywhere."
cat > apply << 'END'
set -e
test $# = 1
test "$0" = apply
test -z "$(cat)"
test "$(stat -c %a "$1")" = 640
test "$(stat -c %a .trial-script)" = 600
test "$(stat -c %A /proc/$$/fd/10)" = lr-x------
(cd / && cat "$1") > running
END
echo input | expect_exit 0 trial start 'mtu = 9000'
test "$(tail -n 1 out)" = Applied.
cmp config running

echo "A script that's a link, or that others can write, isn't run."
mv apply real
ln -s real apply
expect_exit 5 trial undo 1
grep -q "isn't a plain file" errors
chmod g+w real
mv real apply
expect_exit 5 trial start 'a = 1'
grep -q 'writable by others' errors
grep -q 9000 running

echo "The undo is applied once that's put right, with nobody there."
chmod g-w apply
wait_for cmp -s original running
wait_for is_idle

echo "A script that's moved aside and back catches up with an undo."
mkdir aside
(
  cd aside
  trap crash EXIT
  install -m 640 ../original config
  cp ../apply apply
  expect_exit 0 trial start 'mtu = 9000'
  mv apply away
  expect_exit 0 trial undo 1
  mv away apply
  expect_exit 0 trial status
  test "$(head -n 1 out)" = 'Not applied yet.'
  wait_for cmp -s ../original running
  wait_for is_idle
)

echo "A successful run's daemon goes on and holds nothing up, but a failed run's is killed."
cat > apply << 'END'
if grep -q 9100 "$1"; then sleep 100 & echo $! > leftover; exit 1; fi
if ! [ -e daemon ]; then
  { for _ in $(seq 600); do echo tick; [ -e quit ] && break; sleep 0.1; done; echo bye; touch lived; } &
  echo $! > daemon
fi
END
expect_exit 0 timeout 20 "$PROGRAM" start 'mtu = 9000'
expect_exit 5 timeout 20 "$PROGRAM" start 'mtu = 9100'
expect_exit 0 timeout 20 "$PROGRAM" undo 3
wait_for has_ended leftover
wait_for is_idle
touch quit
wait_for test -e lived

# The loader goes on until the file `go` appears. In a session of its own, it survives a crash.
cat > apply << 'END'
echo begin >> runs
setsid -w flock -n loading timeout 25 sh -c '
  touch began; until [ -e go ]; do sleep 0.05; done; tee running < "$0" >> loaded' "$1" ||
  echo overlap >> runs
END

echo "An author's whole session is hung up on, and the trial is applied, undone and restored."
setsid -w sh -c '"$PROGRAM" start --for 5s "mtu = 9000" & until [ -e began ]; do sleep 0.05; done
  kill -HUP 0' > out 2>&1 || true
touch go
wait_for is_idle
test "$(xargs < loaded)" = "mtu = 9000 mtu = 1500"

echo "A run that a crash cuts short is made again, but not beside what's left of it."
rm began go runs
trial start 'mtu = 9200' > out 2>&1 &
wait_for test -e began
crash
expect_exit 1 trial confirm 6
sleep 1
test "$(cat runs)" = begin
touch go
wait_for trial confirm 6 > out 2> errors
grep -q 9200 running
test "$(xargs < runs)" = "begin begin"

echo "However fast the file is saved in place, the script is given all of it."
seq 2000 | sed 's/.*/port & = up/' > whole
cp whole config
echo 'grep -c "^port" "$1" >> counts' > apply
(for n in $(seq 150); do { cat whole; echo "saves = $n"; } > config; sleep "0.0$((n % 4))"; done; touch saved) &
until [ -e saved ]; do trial status > out 2>&1 || true; done
expect_exit 0 trial status
wait_for is_idle
test "$(sort -u counts)" = 2000
test "$(ls -A | grep '^\.trial' | xargs)" = ".trial-ledger .trial-lock"

wait $hung
