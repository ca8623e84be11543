#!/bin/sh
# The longest list that the server takes. It needs PROGRAM and PORT, as the scripts in test/ do.
set -e
city="$(cd "$(dirname "$0")/../test" && pwd)/city.py"
folder=$(mktemp -d)
trap 'rm -r "$folder"' EXIT
cd "$folder"
"$city" 10000000
