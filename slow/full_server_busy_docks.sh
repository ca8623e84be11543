#!/bin/sh
# A full server, with enough changes for even the smallest entries to fill its cache.
. "$(dirname "$0")/rig.sh"
run full_server_busy_docks.py 10000
