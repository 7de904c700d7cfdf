# What the scripts share. It has no #! line, so it isn't run as a test.

trial() { "$PROGRAM" "$@"; }

# expect_exit CODE COMMAND...: what the command prints is left in the files out and errors.
expect_exit() {
  expected=$1
  shift
  code=0
  "$@" > out 2> errors || code=$?
  if [ "$code" != "$expected" ]; then
    echo "$*: expected exit code $expected, but got $code: $(cat out errors)"
    exit 1
  fi
}

# wait_for TEST...: waits up to a minute for the test to pass.
wait_for() {
  for _ in $(seq 600); do
    if "$@"; then return; fi
    sleep 0.1
  done
  echo "still not true: $*"
  exit 1
}

# processes [COMMAND]: prints the id of each process of the program that's in this folder, or of just
# those that are running that command.
processes() {
  for process in /proc/[0-9]*; do
    [ "$process/cwd" -ef . ] && [ "$process/exe" -ef "$PROGRAM" ] || continue
    if [ $# = 0 ] || grep -qsazx "$1" "$process/cmdline"; then echo "${process#/proc/}"; fi
  done
}
