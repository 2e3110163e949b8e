# What the scripts in this folder share. Each one reads it with `.`, and then stops at its first failure.
set -eu
export LC_ALL=C
tests=$(dirname "$0")

# expect_exit CODE COMMAND...
# The command's standard error is left in the file `error`.
expect_exit() {
  wanted=$1
  shift
  code=0
  "$@" 2> error || code=$?
  [ "$code" = "$wanted" ] || { echo "exited with $code, and not $wanted: $*" >&2; exit 1; }
}

# expect_refusal PATTERN COMMAND...
expect_refusal() {
  pattern=$1
  shift
  expect_exit 2 "$@"
  grep -q "$pattern" error
}

# expect_pixels SOURCE STRINGS FONT...
# `render` draws from a subset of its own, so each font is compared with pixels from the source.
expect_pixels() {
  awk -f "$tests/draw.awk" "$1" "$2" > source.out
  sample=$2
  shift 2
  for font; do
    "$PROGRAM" render "$font" --ascii < "$sample" > font.out
    cmp source.out font.out
  done
}

# print_letters STEP
# Prints one in every STEP of the 65,535 letters from U+10000 on, in UTF-8, twenty to a line.
print_letters() {
  awk -v step="$1" 'BEGIN {
    for (n = 0; n < 65535; n += step) {
      printf "%c%c%c%c", 240, 144 + int(n / 4096), 128 + int(n / 64) % 64, 128 + n % 64
      if (++count % 20 == 0) print ""
    }
  }'
}
