#!/bin/sh
# demo.sh PROGRAM
#
# Plays equipment that scans one batch and confirms every command at once, and shows the commands.
set -eu

folder=$(mktemp -d)
trap 'rm -r "$folder"' EXIT
mkfifo "$folder/commands"

equipment() {
  count=0
  for product in eggs chips tea chips water cola water; do
    count=$((count + 1))
    echo "carton $count $product"
  done
  echo "end $count"

  while read -r verb move details; do
    if [ "$verb" != seen ]; then
      echo "$verb $move $details" >&2
      echo "done $move"
    fi
  done
}

equipment < "$folder/commands" | "$1" "$(dirname "$0")/plan.json" > "$folder/commands"
