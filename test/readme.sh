#!/bin/sh
# Checks that each `$ bitfont` line of README.md prints just what's shown below it.
. "$(dirname "$0")/helpers.sh"

bitfont() { "$PROGRAM" "$@"; }
cp -R "$tests/../example" example
mkdir tmp

awk '/^```/ { is_inside = $0 == "```console"; next } is_inside' "$tests/../README.md" > shown
grep '^\$ bitfont ' shown > commands
while IFS= read -r line; do
  printf '%s\n' "$line"

  # `missing` exits with 1 for the character that it lists.
  case $line in
    '$ bitfont missing '*) eval "expect_exit 1 ${line#??}"; cat error ;;
    *) eval "${line#??}" 2>&1 ;;
  esac
done < commands > printed
diff shown printed
