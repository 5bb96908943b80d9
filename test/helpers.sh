# What limits.sh and speed.sh share. It has no #!, so it isn't run as a test.
set -eu

# Starts a check. If a command fails before the next one, the script stops and prints this label.
check() { label=$1; }
trap 'test "$?" = 0 || echo "failed: $label" >&2' EXIT

repeat() { awk -v count="$1" -v text="$2" 'BEGIN { for (i = 0; i < count; i++) print text }'; }
path='<path d="m0 0h1"/>'
