import tiny.bdf     // Found from this file's folder.
baseline 6          // One row more than its ascent, to make room for accents.

letter ♥
  offset 0 2
  ##.##.
  #####.
  .###..
  ..#...

shape acute
  .#
  #.

letter ó
  use o             // An imported letter.
  use acute 1 0

left overhang T
right round o
kern overhang round -1
