#!/bin/sh
# Drawn runs of changes, on full servers of several sizes, from the least that's allowed.
. "$(dirname "$0")/rig.sh"
for megabytes in 16 32 48 128; do
  run full_server_any_changes.py $megabytes $megabytes
done
