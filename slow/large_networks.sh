#!/bin/sh
# Runs more rounds of test/large_networks.stet, at about a minute each. Run it from the
# project's top after any change to the search, with the first and last round if you want others.
set -eu

stet build test/large_networks.stet -o tmp/large_networks
tmp/large_networks "${1:-1}" "${2:-4}"
echo passed
