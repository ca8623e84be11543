#!/bin/sh
# A server that's short of memory, with enough changes for even the smallest entries to fill its
# cache. It needs PROGRAM and PORT, as the scripts in test/ do.
set -e
script="$(cd "$(dirname "$0")/../test" && pwd)/full_server_busy_docks.py"
folder=$(mktemp -d)
trap 'rm -r "$folder"' EXIT
cd "$folder"
"$script" 10000
