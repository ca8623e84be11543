#!/bin/sh
# 400,000 single changes on a server with 48 MB, with pauses and then without. It needs PROGRAM and
# PORT, as the scripts in test/ do.
set -e
script="$(cd "$(dirname "$0")/../test" && pwd)/small_server_single_changes.py"
folder=$(mktemp -d)
trap 'rm -r "$folder"' EXIT
cd "$folder"
"$script" 48 450000 400000 6
rm -r data ./*.list
"$script" 48 450000 400000 0
