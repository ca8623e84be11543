#!/bin/sh
# Round trips of 1.5 and 5 seconds.
. "$(dirname "$0")/rig.sh"
run slow_link.py 0.75
run slow_link.py 2.5
