#!/bin/sh
# Checks that programs that import the package can be released, and that they then run. A user's
# release proves our claims again without proofs/found, so it can fail where `stet prove` passes.
set -eu

package=$(cd "$(dirname "$0")/.." && pwd)
work=$(mktemp -d)
trap 'rm -rf "$work"' EXIT

# Each program gets a project to itself, so that none can use the proofs that another has saved.
start_program() {
  echo "Releasing $1"
  cd "$work"
  stet new "$1" tool empty >/dev/null
  cd "$1"
  stet add "$package" local/sysring
}

release_and_expect() {
  stet release --fresh
  out/main >"$work/printed"
  diff "$1" "$work/printed"
}

# Prints README.md's block with this language and number.
readme_block() {
  awk -v fence='```'"$1" -v number="$2" \
    'inside && /^```/ { exit } inside; $0 == fence && ++seen == number { inside = 1 }' \
    "$package/README.md"
}

# Prints a file of users/, with its imports as a user would write them.
as_user() {
  sed -e 's|^import sysring|import local/sysring|' -e 's|^import \.\./\.\./|import local/sysring/|' \
    "$package/slow/users/$1.stet"
}

for number in 1 2 3; do
  start_program "readme_example_$number"
  readme_block stet "$number" >src/main.stet
  readme_block text "$number" >"$work/shown"
  release_and_expect "$work/shown"
done

for program in with_pipes with_own_devices; do
  start_program "$program"
  as_user "$program" >src/main.stet
  as_user every_call >src/every_call.stet
  release_and_expect "$package/slow/users/every_call.txt"
done

echo "All five programs were released, and printed what they should."
