#!/bin/sh
# Drawn runs of changes, on full servers of several sizes, from the least that's allowed. It needs
# PROGRAM and PORT, as the scripts in test/ do.
set -e
script="$(cd "$(dirname "$0")/../test" && pwd)/full_server_any_changes.py"
folder=$(mktemp -d)
trap 'rm -r "$folder"' EXIT
cd "$folder"
for megabytes in 16 32 48 128; do
  "$script" $megabytes $megabytes
  rm -r data log
done
