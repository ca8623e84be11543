#!/bin/sh
# Docks in sections, with a million passes for 120 rounds, and then with the longest list.
. "$(dirname "$0")/rig.sh"
run section_city.py 1000000 110000 120 125 50 250
run section_city.py 10000000 850000 1 20000 20000 0
