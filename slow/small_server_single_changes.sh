#!/bin/sh
# 400,000 single changes on a server with 48 MB, with pauses and then without.
. "$(dirname "$0")/rig.sh"
run small_server_single_changes.py 48 450000 400000 6
run small_server_single_changes.py 48 450000 400000 0
