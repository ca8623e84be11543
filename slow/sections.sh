#!/bin/sh
# Docks in sections, with a million passes for 120 rounds, and then with the longest list. It needs
# PROGRAM and PORT, as the scripts in test/ do.
set -e
script="$(cd "$(dirname "$0")/../test" && pwd)/section_city.py"
folder=$(mktemp -d)
trap 'rm -r "$folder"' EXIT
cd "$folder"
"$script" 1000000 110000 120 125 50 250
rm -r data
"$script" 10000000 850000 1 20000 20000 0
