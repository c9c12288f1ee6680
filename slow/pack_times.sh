#!/bin/sh
# Runs more draws of test/pack_times.sh, at about five seconds each. Run it from the project's top
# after any change to the search or to packs, with the first and last draw if you want others.
set -eu

stet build -o tmp/rewire
top=$PWD folder=$(mktemp -d)
trap 'rm -r "$folder"' EXIT
cd "$folder"
PROGRAM=$top/tmp/rewire "$top/test/pack_times.sh" "${1:-7}" "${2:-41}"
echo passed
