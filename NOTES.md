# Notes

## Open questions
- SPEC.md names no file format, so the source and the binary are both this program's own. Should it
  also read or write an existing one, such as BDF?
- SPEC.md doesn't say what happens when the product's strings have a character that the full font
  lacks. Today `subset` warns and still writes the font, and `missing` is the command that fails.
  Should `subset` fail too?

## Rules that must always hold
1. Every string of mine that the full font can draw looks the same in the subset, pixel for pixel,
   spacing included.
2. A shape stays whenever a letter that I keep uses it, however indirectly.
3. The subset has nothing that my strings don't need, and its file is never larger than the full one.
4. A letter that's assembled from itself, directly or through others, is rejected.
5. What I drew is what the font draws: cropping, renumbering and saving never move a pixel.
6. I'm told of every character that the font lacks, and of none that it has.
7. A run that fails never damages a file, and a damaged font is refused rather than drawn wrongly.
