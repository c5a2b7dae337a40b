#!/bin/sh
# Checks what pipes cost in a built program.
set -eu

if [ "$(uname)" != Linux ]; then
  echo "only Linux reports the peak memory" >"$SKIP_FILE"
  exit 0
fi

work=$(mktemp -d)
trap 'rm -rf "$work"' EXIT
stet build bench/connections.stet -o "$work/connections"

status=0
expect_under() {
  limit=$1
  shift
  found=$("$work/connections" "$@")
  if [ "$found" -ge "$limit" ]; then
    echo "connections $* printed $found, which isn't under $limit"
    status=1
  fi
}

expect_under 50000 idle 100000 65536 65536
expect_under 50000 idle 100000 4096 4096

exit $status
