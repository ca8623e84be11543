#!/bin/sh
# Half a million suspensions that end at once, in the longest list.
. "$(dirname "$0")/rig.sh"
run suspended_city.py 10000000 20 60 4000000
