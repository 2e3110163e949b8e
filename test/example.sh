#!/bin/sh
# Takes the example font through every command of the built program, $PROGRAM.
. "$(dirname "$0")/helpers.sh"
example=$tests/../example

"$PROGRAM" build "$example/panel.txt" -o panel.font
[ "$(cksum < panel.font)" = '2520072188 1946' ]  # As it was before there were imports.
"$PROGRAM" subset panel.font "$example/en.txt" "$example/fr.txt" --keep 0123456789 -o kettle.font
[ "$(wc -c < kettle.font)" -lt "$(wc -c < panel.font)" ]

{ cat "$example/en.txt" "$example/fr.txt"; echo 'Tea: 97°C'; } > strings
"$PROGRAM" missing kettle.font strings
expect_pixels "$example/panel.txt" strings panel.font kettle.font

# The é is assembled from two parts, and is kerned to tuck under the T.
cat > expected <<'END'
..........
..........
.......#..
#####.#...
..#.......
..#...##..
..#..#..#.
..#..####.
..#..#....
..#...###.
..........
..........
END
"$PROGRAM" render kettle.font --ascii 'Té' > actual
diff expected actual

expect_exit 1 "$PROGRAM" missing panel.font "$example/de.txt" > lacking
[ "$(cut -f 1,2 lacking)" = "$(printf 'U+00DF\tß')" ]

# An argument that isn't UTF-8 is refused, and not drawn as some other character.
expect_refusal "isn't UTF-8" "$PROGRAM" render panel.font "$(printf 'caf\351')"

# README.md's import, whose source is in another folder.
"$PROGRAM" build "$example/tiny.bdf" -o tiny.font
"$PROGRAM" build "$example/icons.txt" -o icons.font
cat > expected <<'END'
...........#.........
###....#..#..........
.#.............##.##.
.#..#..#..#....#####.
.#.#.#.#.#.#....###..
.#..#..#..#......#...
.......#.............
......#..............
END
"$PROGRAM" render icons.font --ascii 'Tojó ♥' > actual
diff expected actual

# An import is found from a folder whose name isn't UTF-8, by an absolute path, and through a pipe.
folder=$(printf 'caf\351')
cp -R "$example" "$folder"
"$PROGRAM" build "$folder/icons.txt" -o again.font
cmp icons.font again.font
echo 'import /dev/stdin' > "$folder/piped.txt"
cat "$example/tiny.bdf" | "$PROGRAM" build "$folder/piped.txt" -o again.font
cmp tiny.font again.font
cat "$example/tiny.bdf" | "$PROGRAM" build /dev/stdin -o again.font
cmp tiny.font again.font
