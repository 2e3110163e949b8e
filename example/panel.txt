// A small proportional font. Capitals are on rows 3 to 9, with their accents above them, and small
// letters are on rows 5 to 9.
height 12

letter U+0020 U+00A0
  advance 3

letter A Α А
  offset 0 3
  .###..
  #...#.
  #...#.
  #####.
  #...#.
  #...#.
  #...#.

letter B
  offset 0 3
  ####..
  #...#.
  #...#.
  ####..
  #...#.
  #...#.
  ####..

letter C
  offset 0 3
  .###..
  #...#.
  #.....
  #.....
  #.....
  #...#.
  .###..

letter D
  offset 0 3
  ####..
  #...#.
  #...#.
  #...#.
  #...#.
  #...#.
  ####..

letter E
  offset 0 3
  #####.
  #.....
  #.....
  ####..
  #.....
  #.....
  #####.

letter F
  offset 0 3
  #####.
  #.....
  #.....
  ####..
  #.....
  #.....
  #.....

letter G
  offset 0 3
  .###..
  #...#.
  #.....
  #.###.
  #...#.
  #...#.
  .###..

letter H
  offset 0 3
  #...#.
  #...#.
  #...#.
  #####.
  #...#.
  #...#.
  #...#.

letter I
  offset 0 3
  ###.
  .#..
  .#..
  .#..
  .#..
  .#..
  ###.

letter J
  offset 0 3
  ...#.
  ...#.
  ...#.
  ...#.
  ...#.
  #..#.
  .##..

letter K
  offset 0 3
  #...#.
  #..#..
  #.#...
  ##....
  #.#...
  #..#..
  #...#.

letter L
  offset 0 3
  #.....
  #.....
  #.....
  #.....
  #.....
  #.....
  #####.

letter M
  offset 0 3
  #...#.
  ##.##.
  #.#.#.
  #.#.#.
  #...#.
  #...#.
  #...#.

letter N
  offset 0 3
  #...#.
  ##..#.
  ##..#.
  #.#.#.
  #..##.
  #..##.
  #...#.

letter O Ο О
  offset 0 3
  .###..
  #...#.
  #...#.
  #...#.
  #...#.
  #...#.
  .###..

letter P
  offset 0 3
  ####..
  #...#.
  #...#.
  ####..
  #.....
  #.....
  #.....

letter Q
  offset 0 3
  .###..
  #...#.
  #...#.
  #...#.
  #.#.#.
  #..#..
  .##.#.

letter R
  offset 0 3
  ####..
  #...#.
  #...#.
  ####..
  #.#...
  #..#..
  #...#.

letter S
  offset 0 3
  .###..
  #...#.
  #.....
  .###..
  ....#.
  #...#.
  .###..

letter T
  offset 0 3
  #####.
  ..#...
  ..#...
  ..#...
  ..#...
  ..#...
  ..#...

letter U
  offset 0 3
  #...#.
  #...#.
  #...#.
  #...#.
  #...#.
  #...#.
  .###..

letter V
  offset 0 3
  #...#.
  #...#.
  #...#.
  .#.#..
  .#.#..
  ..#...
  ..#...

letter W
  offset 0 3
  #...#.
  #...#.
  #...#.
  #.#.#.
  #.#.#.
  ##.##.
  #...#.

letter X
  offset 0 3
  #...#.
  #...#.
  .#.#..
  ..#...
  .#.#..
  #...#.
  #...#.

letter Y
  offset 0 3
  #...#.
  #...#.
  .#.#..
  ..#...
  ..#...
  ..#...
  ..#...

letter Z
  offset 0 3
  #####.
  ....#.
  ...#..
  ..#...
  .#....
  #.....
  #####.

letter a
  offset 0 5
  .##..
  ...#.
  .###.
  #..#.
  .###.

letter b
  offset 0 3
  #....
  #....
  ###..
  #..#.
  #..#.
  #..#.
  ###..

letter c
  offset 0 5
  .###.
  #....
  #....
  #....
  .###.

letter d
  offset 0 3
  ...#.
  ...#.
  .###.
  #..#.
  #..#.
  #..#.
  .###.

letter e
  offset 0 5
  .##..
  #..#.
  ####.
  #....
  .###.

letter f
  offset 0 3
  ..#.
  .#..
  ###.
  .#..
  .#..
  .#..
  .#..

letter g
  offset 0 5
  .###.
  #..#.
  #..#.
  #..#.
  .###.
  ...#.
  .##..

letter h
  offset 0 3
  #....
  #....
  ###..
  #..#.
  #..#.
  #..#.
  #..#.

letter ı
  offset 0 5
  ##..
  .#..
  .#..
  .#..
  ###.

letter j
  offset 0 3
  .#.
  ...
  .#.
  .#.
  .#.
  .#.
  .#.
  .#.
  #..

letter k
  offset 0 3
  #....
  #....
  #..#.
  #.#..
  ##...
  #.#..
  #..#.

letter l
  offset 0 3
  #..
  #..
  #..
  #..
  #..
  #..
  .#.

letter m
  offset 0 5
  ####..
  #.#.#.
  #.#.#.
  #.#.#.
  #.#.#.

letter n
  offset 0 5
  ###..
  #..#.
  #..#.
  #..#.
  #..#.

letter o
  offset 0 5
  .##..
  #..#.
  #..#.
  #..#.
  .##..

letter p
  offset 0 5
  ###..
  #..#.
  #..#.
  #..#.
  ###..
  #....
  #....

letter q
  offset 0 5
  .###.
  #..#.
  #..#.
  #..#.
  .###.
  ...#.
  ...#.

letter r
  offset 0 5
  #.##.
  ##...
  #....
  #....
  #....

letter s
  offset 0 5
  .###.
  #....
  .##..
  ...#.
  ###..

letter t
  offset 0 4
  .#..
  ###.
  .#..
  .#..
  .#..
  ..#.

letter u
  offset 0 5
  #..#.
  #..#.
  #..#.
  #..#.
  .###.

letter v
  offset 0 5
  #...#.
  #...#.
  .#.#..
  .#.#..
  ..#...

letter w
  offset 0 5
  #...#.
  #...#.
  #.#.#.
  #.#.#.
  .#.#..

letter x
  offset 0 5
  #..#.
  #..#.
  .##..
  #..#.
  #..#.

letter y
  offset 0 5
  #..#.
  #..#.
  #..#.
  #..#.
  .###.
  ...#.
  .##..

letter z
  offset 0 5
  ####.
  ...#.
  .##..
  #....
  ####.

letter 0
  offset 0 3
  .##..
  #..#.
  #..#.
  #..#.
  #..#.
  #..#.
  .##..

letter 1
  offset 0 3
  ..#..
  .##..
  ..#..
  ..#..
  ..#..
  ..#..
  .###.

letter 2
  offset 0 3
  .##..
  #..#.
  ...#.
  ..#..
  .#...
  #....
  ####.

letter 3
  offset 0 3
  ###..
  ...#.
  ...#.
  .##..
  ...#.
  ...#.
  ###..

letter 4
  offset 0 3
  #..#.
  #..#.
  #..#.
  ####.
  ...#.
  ...#.
  ...#.

letter 5
  offset 0 3
  ####.
  #....
  ###..
  ...#.
  ...#.
  #..#.
  .##..

letter 6
  offset 0 3
  .##..
  #....
  #....
  ###..
  #..#.
  #..#.
  .##..

letter 7
  offset 0 3
  ####.
  ...#.
  ...#.
  ..#..
  ..#..
  .#...
  .#...

letter 8
  offset 0 3
  .##..
  #..#.
  #..#.
  .##..
  #..#.
  #..#.
  .##..

letter 9
  offset 0 3
  .##..
  #..#.
  #..#.
  .###.
  ...#.
  ...#.
  .##..

letter .
  offset 0 9
  #.

letter ,
  offset 0 9
  .#.
  .#.
  #..

letter !
  offset 0 3
  #.
  #.
  #.
  #.
  #.
  ..
  #.

letter ?
  offset 0 3
  ###..
  ...#.
  ...#.
  .##..
  .#...
  .....
  .#...

letter -
  offset 0 7
  ###.

letter ' ’
  offset 0 3
  #.
  #.

letter °
  offset 0 3
  .#..
  #.#.
  .#..

// Accents are drawn at the top of the line, and moved into place by the letters that use them.
shape acute
  .#
  #.

shape grave
  #.
  .#

shape circumflex
  .##.
  #..#

shape cedilla
  .#
  #.

shape dot
  #

shape diaeresis
  use dot
  use dot 3 0

shape wide_diaeresis
  use dot
  use dot 2 0

letter i
  use ı
  use dot 1 3

letter :
  use .
  use dot 0 6

letter à
  use a
  use grave 1 2

letter â
  use a
  use circumflex 0 2

letter ä
  use a
  use diaeresis 0 3

letter ç
  use c
  use cedilla 1 10

letter é
  use e
  use acute 1 2

letter è
  use e
  use grave 1 2

letter ê
  use e
  use circumflex 0 2

letter ï
  use ı
  use wide_diaeresis 0 3

letter ô
  use o
  use circumflex 0 2

letter ö
  use o
  use diaeresis 0 3

letter ü
  use u
  use diaeresis 0 3

letter Ä
  use A
  use wide_diaeresis 1 1

letter É
  use E
  use acute 2 0

letter Ö
  use O
  use wide_diaeresis 1 1

letter Ü
  use U
  use wide_diaeresis 1 1

// Kerning. A left class is for the first letter of a pair, and a right class is for the second.
left overhang F T Y
left foot L
left arm r P
right small a c d e g m n o p q r s u z à ç é è
right overhang T V Y
right low . ,

kern overhang small -1
kern overhang low -1
kern foot overhang -2
kern arm low -1
