#!/bin/sh
# Tests the built program, $PROGRAM, with real files, locks and processes. It runs in an empty folder.
set -eu
. "$(dirname "$0")/helpers.sh"

watchers() { processes watch; }
no_watchers() { [ -z "$(watchers)" ]; }
trap 'kill $(watchers) 2> /dev/null || true' EXIT

printf '# backbone\nmtu=1500\nimport = OLD\nntp = tick\n' > original
cp original config
chmod 660 config

echo "An author's whole session is hung up on, and the trial undoes itself."
setsid -w sh -c '"$PROGRAM" start --for 3s "mtu = 9000" "no import" && cp config during; kill -HUP 0' \
  > out 2>&1 || true
grep -qx 'mtu=9000' during
wait_for cmp -s original config
wait_for no_watchers
expect_exit 4 trial confirm 1

echo "A watcher holds its lock, and not its author's output."
trial start --for 1h 'policy NEW = deny' | cat > out
expect_exit 1 flock -n .trial-watcher-2 true

echo "Colleagues in the file's group can use everything that's been made."
test "$(stat -c %a config .trial-* | sort | uniq -c | xargs)" = "1 644 3 660"
test "$(stat -c %a .trial-lock)" = 644

echo "A watcher that's killed is replaced by the next command."
kill -KILL $(watchers)
wait_for flock -n .trial-watcher-2 true
expect_exit 0 trial status
expect_exit 1 flock -n .trial-watcher-2 true

echo "An undo takes its dependents, and leaves the rest."
expect_exit 0 trial start --for 1h 'import = NEW'
expect_exit 3 trial confirm 3
flock . sed -i 's/tick/tock/' config
expect_exit 0 trial undo 2
grep -q ': 2, 3. Survived: 4.$' out
sed 's/tick/tock/' original | cmp - config
wait_for no_watchers

echo "A file that's still being written isn't mistaken for the configuration."
cp config whole
{ touch writing; sleep 0.5; cat whole; } > config &
wait_for test -e writing
expect_exit 0 trial log
wait
if grep -q '^change 5 ' out errors; then exit 1; fi

echo "A writer that's cut off doesn't hold up an expiry, and what it writes later is kept."
cp config before
expect_exit 0 trial start --for 2s 'mtu = 9000'
exec 3>> config
wait_for cmp -s before config
echo 'late = line' | tee -a before >&3
exec 3>&-
wait_for cmp -s before config
wait_for no_watchers

echo "Nor does an editor that hangs with the folder's lock, and it can't save the trial back."
expect_exit 0 trial start --for 2s 'mtu = 9000'
exec 3< .
flock 3
sed 's/^mtu=.*/mtu=9000/' before > buffer
wait_for cmp -s before config
cp buffer config
exec 3<&-
wait_for no_watchers
cmp before config

echo "Ctrl-Z doesn't suspend a command that has the folder's lock."
# The command waits while the file is open for writing. Only a job of a shell with job control can
# be suspended, and `wait` returns a code other than 0 if it is.
bash -c 'set -m
  exec 3>> config
  "$PROGRAM" status > out 3>&- &
  for _ in $(seq 400); do flock -n . true 3>&- || break; sleep 0.01; done
  kill -TSTP $!
  exec 3>&-
  wait $! || { kill -KILL $!; exit 1; }'

echo "A trial outlives its first deadline, keeps one watcher, and is undone at an earlier one."
has_one_watcher() { [ "$(watchers | wc -l)" = 1 ]; }
expect_exit 0 trial start --for 3s 'mtu = 9000'
id=$(awk 'NR == 1 { print $2 }' out)
for length in 5h 4h 3h 2h; do expect_exit 0 trial extend "$id" $length; done
sleep 3.5
wait_for has_one_watcher
grep -qx 'mtu=9000' config
expect_exit 0 trial extend "$id" 1s
wait_for cmp -s before config
wait_for no_watchers

echo "Twenty engineers confirm at about their deadlines, and each is told the truth."
for n in $(seq 20); do
  (
    id=$(trial start --for 1s "racer$n = r$n" | awk 'NR == 1 { print $2 }')
    sleep "$(awk "BEGIN { print $n * 0.07 }")"
    code=0
    trial confirm "$id" > /dev/null || code=$?
    echo $code > "told$n"
  ) &
done
wait
wait_for no_watchers
for n in $(seq 20); do
  case $(cat "told$n"):$(grep -c "^racer$n = " config) in
    0:1 | 4:0) ;;
    *) echo "racer $n was told $(cat "told$n"): $(cat config)"; exit 1 ;;
  esac
done
echo "$(grep -c '^racer' config) won."
test "$(ls -A | grep '^\.trial' | xargs)" = ".trial-ledger .trial-lock"
