#!/bin/sh
# Checks what pipes cost in a built program.
set -eu

if [ "$(uname)" != Linux ]; then
  echo "only Linux reports the peak memory" >"$SKIP_FILE"
  exit 0
fi

work=$(mktemp -d)
trap 'rm -rf "$work"' EXIT
stet build bench/connections.stet -o "$work/connections"

status=0
expect_under() {
  limit=$1
  shift
  found=$("$work/connections" "$@")
  if [ "$found" -ge "$limit" ]; then
    echo "connections $* printed $found, which isn't under $limit"
    status=1
  fi
}

# Pipes that have never held a byte take little, whether they have one capacity or many.
for capacity in 1 64 1000 4096 10000 65536 300000 1048576; do
  for spread in 0 7 100 "$capacity"; do
    expect_under 50000 idle 100000 "$capacity" $((capacity + spread))
  done

  expect_under 50000 idle 100000 1 "$capacity"
  expect_under 50000 idle 3000 1 "$capacity"
done

expect_under 50000 idle 2000000 64 64

# These take about 30 ms.
expect_under 1000 reconnect 8191 64
expect_under 1000 reconnect 15473 64

exit $status
