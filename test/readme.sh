#!/bin/sh
# Runs the examples in README.md, in order, and checks that they print what it shows.
set -eu
. "$(dirname "$0")/helpers.sh"

trap 'rm -f config .trial-*' EXIT  # This makes any watcher exit.
readme="$(dirname "$0")/../README.md"
export USER=ann
unset SUDO_USER

# blocks KIND: the lines of all the code blocks of that kind.
blocks() { sed -n "/^\`\`\`$1\$/,/^\`\`\`\$/p" "$readme" | grep -v '^```'; }
without_times() { sed -E 's/[0-9-]{10}T[0-9:]{8}Z/TIME/'; }

blocks sh > examples
(set +e; . ./examples) 2>&1 | without_times > printed
blocks text | without_times > shown
# `uniq` is for the rollback, which each `status` reports again.
grep -Fx -f shown printed | uniq | diff shown - || { cat printed; exit 1; }

echo "The example's script passes over a setting that's removed on trial."
echo 'interface eth9 mtu = 77777' >> config
expect_exit 0 trial start 'no interface eth9 mtu'
grep -qx '# removed on trial: interface eth9 mtu = 77777' running
