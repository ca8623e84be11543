#!/bin/sh
# The longest list that the server takes.
. "$(dirname "$0")/rig.sh"
run city.py 10000000
