#!/bin/sh
# Checks that README.md's examples run as shown, and that programs that import the package can be
# released. A user's release proves our claims again without proofs/found, so it can fail where
# `stet prove` passes.
set -eu

package=$(cd "$(dirname "$0")/.." && pwd)
work=$(mktemp -d)
trap 'rm -rf "$work"' EXIT

# Prints README.md's block with this language and number.
readme_block() {
  awk -v fence='```'"$1" -v number="$2" \
    'inside && /^```/ { exit } inside; $0 == fence && ++seen == number { inside = 1 }' \
    "$package/README.md"
}

count_blocks() {
  grep -cx '```'"$1" "$package/README.md"
}

# Makes a folder that has a copy of the package, and goes there.
start_folder() {
  mkdir -p "$work/$1/sysring"
  cd "$work/$1"
  cp -R "$package"/* sysring
}

# Each program gets a project to itself, so that none can use the proofs that another has saved.
# README.md's first commands make the project, and go there.
start_program() {
  echo "Releasing $1"
  start_folder "$1"
  eval "$(readme_block sh 1)"
}

release_and_expect() {
  stet release --fresh
  out/main >"$work/printed"
  diff "$1" "$work/printed"
}

# Prints a file of users/, with its imports as a user would write them.
as_user() {
  sed -e 's|^import sysring|import local/sysring|' -e 's|^import \.\./\.\./|import local/sysring/|' \
    "$package/slow/users/$1.stet"
}

# README.md's second command runs a program, and the rest are for the package's own folder.
start_folder commands
cd sysring
for number in $(seq 3 "$(count_blocks sh)"); do
  eval "$(readme_block sh "$number")"
done

for number in $(seq "$(count_blocks stet)"); do
  start_program "readme_example_$number"
  readme_block stet "$number" >src/main.stet
  readme_block text "$number" >"$work/shown"
  eval "$(readme_block sh 2)" >"$work/printed"
  diff "$work/shown" "$work/printed"
  release_and_expect "$work/shown"
done

for program in with_pipes with_own_devices; do
  start_program "$program"
  as_user "$program" >src/main.stet
  as_user every_call >src/every_call.stet
  release_and_expect "$package/slow/users/every_call.txt"
done

echo "Every program was released, and printed what it should."
