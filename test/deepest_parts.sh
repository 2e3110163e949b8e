#!/bin/sh
# Runs the built program, $PROGRAM, on the longest chain of parts, and on the longest loop.
. "$(dirname "$0")/helpers.sh"

# One letter whose only ink is 65,534 parts down. Each shape uses the next one twice.
chain() {
  awk -v last="$1" 'BEGIN {
    print "height 1\nletter a\nuse s1"
    for (n = 1; n < 65534; n++) printf "shape s%d\nuse s%d\nuse s%d\n", n, n + 1, n + 1
    print "shape s65534\n" last
  }'
}

chain '#.#' > deep.txt
echo a > strings
"$PROGRAM" build deep.txt -o deep.font
"$PROGRAM" subset deep.font strings -o deep-subset.font
cmp deep.font deep-subset.font
[ "$("$PROGRAM" render deep-subset.font --ascii a)" = '#.#' ]

chain 'use a' > loop.txt
expect_refusal 'is assembled from itself' "$PROGRAM" build loop.txt -o loop.font
[ ! -e loop.font ]
