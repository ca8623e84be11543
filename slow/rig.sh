# The scripts beside this one source it. They need PROGRAM and PORT, as those in test/ do:
#
#   stet build && PROGRAM=$PWD/tmp/main PORT=7100 slow/largest.sh
set -e
tests=$(cd "$(dirname "$0")/../test" && pwd)
folder=$(mktemp -d)
trap 'rm -r "$folder"' EXIT

# run SCRIPT ARGUMENT... runs one of the scripts in test/, in an empty folder of its own.
run() {
  script=$tests/$1
  shift
  cd "$(mktemp -d -p "$folder")"
  "$script" "$@"
}
