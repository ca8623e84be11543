#!/bin/sh
# Round trips of 1.5 and 5 seconds. It needs PROGRAM and PORT, as the scripts in test/ do.
set -e
script="$(cd "$(dirname "$0")/../test" && pwd)/slow_link.py"
folder=$(mktemp -d)
trap 'rm -r "$folder"' EXIT
cd "$folder"
"$script" 0.75
rm -r data ./*.list
"$script" 2.5
