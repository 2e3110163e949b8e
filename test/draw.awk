# Prints what `render --ascii` should, straight from a font's source. It follows README.md and shares
# no code with the program, so its pixels haven't been through the subsetter.
#
#   LC_ALL=C awk -f draw.awk SOURCE STRINGS
#
# The source has to be valid and have every character, and the lines of both have to end in LF.

BEGIN { for (n = 1; n < 256; n++) byte[sprintf("%c", n)] = n }

FILENAME == ARGV[1] { sub(/(^|[ \t])\/\/.*/, ""); if (NF > 0) read_source_line(); next }
{ draw($0) }

# Fills codes[1..] with the code points of some UTF-8, and returns how many there are.
function decode(text, codes,    at, b, count) {
  for (at = 1; at <= length(text); at++) {
    b = byte[substr(text, at, 1)]
    if (b >= 128 && b < 192) codes[count] = codes[count] * 64 + b % 64
    else codes[++count] = b >= 240 ? b % 8 : b >= 224 ? b % 16 : b >= 192 ? b % 32 : b
  }
  return count
}

# A letter is known by its code point, and a shape by its name.
function key(name,    at, code, codes) {
  if (name !~ /^U\+/) return decode(name, codes) == 1 ? codes[1] : "shape " name
  for (at = 3; at <= length(name); at++)
    code = code * 16 + index("0123456789ABCDEF", toupper(substr(name, at, 1))) - 1
  return code
}

function read_source_line(    n) {
  if ($1 ~ /^[#.]/) rows[last] = rows[last] " " $1
  else if ($1 == "height") height = $2
  else if ($1 == "letter" || $1 == "shape") { last++; for (n = 2; n <= NF; n++) glyph[key($n)] = last }
  else if ($1 == "advance") advance[last] = $2
  else if ($1 == "offset") { offset_x[last] = $2; offset_y[last] = $3 }
  else if ($1 == "use") { n = ++parts[last]; part[last, n] = key($2); dx[last, n] = $3; dy[last, n] = $4 }
  else if ($1 == "kern") kern[$2, $3] = $4
  else for (n = 3; n <= NF; n++) class[$1, glyph[key($n)]] = $2
}

function advance_of(g,    row) {
  if (g in advance) return advance[g]
  if (split(rows[g], row) == 0) return advance_of(glyph[part[g, 1]])
  return max(offset_x[g] + length(row[1]), 0)
}

function stamp(g, x, y,    row, count, r, c, n) {
  count = split(rows[g], row)
  for (r = 1; r <= count; r++)
    for (c = 1; c <= length(row[r]); c++)
      if (substr(row[r], c, 1) == "#") light(x + offset_x[g] + c - 1, y + offset_y[g] + r - 1)
  for (n = 1; n <= parts[g]; n++) stamp(glyph[part[g, n]], x + dx[g, n], y + dy[g, n])
}

# The picture grows to show ink that's outside the line.
function light(x, y) {
  ink[x, y] = 1
  left = min(left, x); right = max(right, x + 1)
  top = min(top, y); bottom = max(bottom, y + 1)
}

function draw(text,    codes, count, n, g, previous, pen, x, y, line) {
  split("", ink)
  left = 0; right = 1; top = 0; bottom = height + 0
  count = decode(text, codes)
  for (n = 1; n <= count; n++) {
    g = glyph[codes[n]]
    pen += kern[class["left", previous], class["right", g]]
    stamp(g, pen, 0)
    pen += advance_of(g)
    previous = g
  }
  for (y = top; y < bottom; y++) {
    line = ""
    for (x = left; x < max(right, pen); x++) line = line ((x, y) in ink ? "#" : ".")
    print line
  }
}

function min(a, b) { return a < b ? a : b }
function max(a, b) { return a > b ? a : b }
