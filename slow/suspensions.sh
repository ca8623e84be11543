#!/bin/sh
# Half a million suspensions that end at once, in the longest list. It needs PROGRAM and PORT, as the
# scripts in test/ do.
set -e
script="$(cd "$(dirname "$0")/../test" && pwd)/suspended_city.py"
folder=$(mktemp -d)
trap 'rm -r "$folder"' EXIT
cd "$folder"
"$script" 10000000 20 60 4000000
