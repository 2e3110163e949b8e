import ./parsing { verdict_of }
import ./sample_bdfs { bdf_of, glyph }

const sample = """
  STARTFONT 2.1
  SIZE 7 75 75
  FONTBOUNDINGBOX 10 8 -1 -2
  FONT_ASCENT 5
  CHARSET_REGISTRY "ISO10646"
  CHARSET_ENCODING "1"
  DWIDTH 6 0
  CHARS 99
  STARTCHAR j
  ENCODING 106
  DWIDTH 2 0
  BBX 5 2 -1 -2
  BITMAP
  4f
  A8
  ENDCHAR
  STARTCHAR space
  ENCODING 32
  BBX 0 0 0 0
  BITMAP
  ENDCHAR
  ENDFONT
  """

test "a font's measures and letters are read" {
  j = Letter {
    line: 9,
    advance: Advance { line: 11, pixels: 2 },
    bounds: Bounds { width: 5, height: 2, x: -1, y: -2 },
    rows: ["4f", "A8"],
  }

  space = Letter {
    line: 17,
    advance: Advance { line: 7, pixels: 6 },
    bounds: Bounds { width: 0, height: 0, x: 0, y: 0 },
    rows: [],
  }

  letters = Map.of_pairs([('j', j), (' ', space)])
  expect parse(sample) == Bdf { ascent: 5, descent: 2, letters, skipped_count: 0 }

  other = parse(sample.replace("FONT_ASCENT 5", "FONT_DESCENT 3"))
  expect other.ascent == 6 and other.descent == 3
}

test is_bdf {
  "STARTFONT 2.1"            => true
  "\u{feff}\r\n STARTFONT\r" => true
  "STARTFONTS"               => false
  "// STARTFONT"             => false
  ""                         => false
}

test "a glyph that's no Unicode character is counted, even if its code is repeated" {
  code = each("-1", "-1 106", "55296", "57343", "1114112", "4294967402", "9".repeat(30))
  font = parse(sample.replace("ENCODING 106", "ENCODING {code}").replace("32", code))
  expect font.letters.is_empty() and font.skipped_count == 2
}

test "a comment needn't be UTF-8, and any line ending will do" {
  ending = each("\n", "\r\n", "\r")
  (before, after) = sample.replace("\n", ending).cut_text("CHARS 99")
  file = concat(["\u{feff}", before, "COMMENT ", [0xa9, 0xff, 0xe2], try after])
  expect parse(file) == parse(sample)
}

test "a file that's cut off anywhere is refused" {
  file = sample.replace("CHARS 99", "COMMENT ENDFONT").replace("\n", each("\n", "\r\n", "\r"))
  for size in 0..file.size { expect parse(file[..size]) fails _ }
  expect parse(file).letters.size == 2
}

fn complaint(file: Str) -> Text {
  verdict_of(() => { _ = parse(file) })
}

// What's said of the sample once `part` has been replaced.
fn complaint_after_edit(part: Str, by: Str) -> Text { complaint(sample.replace(part, by)) }

test complaint_after_edit {
  "\"ISO10646\"", "iso10646"                     => "accepted"
  "ISO10646", "Iso8859"                          => "accepted"
  "ISO10646", ""                                 => "accepted"
  "CHARSET_REGISTRY", "COMMENT"                  => "accepted"
  "ISO10646", "KOI8"                             => "5: the character set is KOI8-1, and only ISO10646 and ISO8859-1 are Unicode"
  "10646\"\nCHARSET_ENCODING \"1", "8859\"\nCHARSET_ENCODING \"15" => "5: the character set is ISO8859-15, and only ISO10646 and ISO8859-1 are Unicode"
  "10646\"\nCHARSET_ENCODING", "8859\"\nCOMMENT" => "5: the character set is ISO8859, and only ISO10646 and ISO8859-1 are Unicode"
  "SIZE 7 75 75", "SIZE 7.5 75 75 1"             => "accepted"
  "SIZE 7 75 75", "SIZE 7 75 75 2"               => "2: this is a gray font, with 2 bits for each pixel"
  "CHARS 99", "BITS_PER_PIXEL \"1\""             => "accepted"
  "CHARS 99", "BITS_PER_PIXEL"                   => "8: this is a gray font, since its BITS_PER_PIXEL isn't 1"
  "CHARS 99", "BITS_PER_PIXEL 1.5"               => "8: this is a gray font, since its BITS_PER_PIXEL isn't 1"
  "SIZE 7", "SIZE x"                             => "2: `x` isn't a number"
  "FONTBOUNDINGBOX", "COMMENT"                   => "1: the font has no FONT_DESCENT and no FONTBOUNDINGBOX"
  "FONTBOUNDINGBOX 10 8 -1 -2\nFONT_ASCENT", "FONT_DESCENT" => "1: the font has no FONT_ASCENT and no FONTBOUNDINGBOX"
  "8 -1 -2", "8 -1 9223372036854775807"          => "3: `h + y` doesn't fit in 64 bits"
  "8 -1 -2", "8 -1 -9223372036854775808"         => "3: `-y` doesn't fit in 64 bits"
  "FONT_ASCENT 5", "FONT_ASCENT"                 => "4: FONT_ASCENT needs 1 number"
  "ENCODING 106", "ENCODING 0x6A"                => "10: `0x6A` isn't a whole number"
  "ENCODING 32", "ENCODING +0106"                => "18: `j` already has a glyph, on line 9"
  "DWIDTH 2 0", "DWIDTH 2.5 0"                   => "11: `2.5` isn't a whole number"
  "DWIDTH 2 0", "DWIDTH 2 -"                     => "11: `-` isn't a number"
  "DWIDTH 2", "DWIDTH 9223372036854775808"       => "11: `9223372036854775808` doesn't fit in 64 bits"
  "BBX 5 2 -1 -2", "BBX 5 2 -1"                  => "12: BBX needs 4 numbers"
  "BBX 5 2", "BBX -5 2"                          => "12: a box can't have a negative width or height"
  "ENCODING 106\n", ""                           => "9: this glyph has no ENCODING"
  "DWIDTH 6 0", ""                               => "17: this glyph has no DWIDTH"
  "BBX 0 0 0 0", ""                              => "17: this glyph has no BBX"
  "0\nBITMAP", "0"                               => "17: this glyph has no BITMAP"
  "A8\nENDCHAR", "A8"                            => "9: this glyph has no ENDCHAR"
  "ENDCHAR\nENDFONT", "ENDFONT"                  => "17: this glyph has no ENDCHAR"
  "STARTCHAR space", "STARTCHAR"                 => "accepted"
  "BITMAP\nENDCHAR", "BITMAP\n\nENDCHAR"         => "accepted"
  "STARTCHAR space", ""                          => "20: this BITMAP's glyph has no STARTCHAR"
  "A8", ""                                       => "16: the BITMAP has 1 row, but BBX gives 2"
  "A8", "A8\n00\n00"                             => "16: the BITMAP has 4 rows, but BBX gives 2"
  "A8", "G8"                                     => "15: a row of a BITMAP has only hex digits"
  "A8", "A8FG"                                   => "15: a row of a BITMAP has only hex digits"
  "A8", "A8 00"                                  => "15: a row of a BITMAP has only hex digits"
  "A8", "A"                                      => "15: this row has 4 bits, but BBX gives 5"
  "A8", "\nCOMMENT\nCOMMENT 00\n  A8F \nATTRIBUTES 0000" => "accepted"
  "\nENDFONT", "\nCOMMENT"                       => "22: there's no ENDFONT, so the file may have been cut off"
  "ENDFONT", "ENDFONT\nSTARTCHAR \u{1a}"         => "accepted"
}

test "only a DWIDTH above the first glyph is the font's" {
  moved = sample.replace("STARTCHAR space", "DWIDTH 9 0\nSTARTCHAR space")
  font = parse(moved.replace("ENCODING 106", each("ENCODING 106", "ENCODING -1")))
  expect font.letters[' '].advance.pixels == 6
}

table Extra     | text: Str       | can_repeat: Bool {
  same_code     | "ENCODING 97"   | false
  no_code       | "ENCODING -1"   | false
  same_advance  | "DWIDTH 2 0"    | false
  other_advance | "DWIDTH 9 0"    | false
  same_box      | "BBX 1 1 0 0"   | false
  other_box     | "BBX 2 1 1 1"   | false
  scaled        | "SWIDTH 500 0"  | true
  vertical      | "DWIDTH1 0 7"   | true
  comment       | "COMMENT BBX 1" | true
  marker        | "<<<<<<< HEAD"  | true
}

// Each line goes anywhere in the glyph, even among its rows.
type Extras = List<(u8, Extra)> where it.size <= 3

test "a glyph can repeat any line but its code, its advance and its box" (extras: Extras) {
  var body: List<Text> = [each("ENCODING 97", "ENCODING -1"), "BBX 1 1 0 0", "BITMAP", "80"]
  if each(false, true) { body.insert(1, "DWIDTH 2 0") }
  for (place, extra) in extras { body.insert(Int(place) % (body.size + 1), extra.text) }

  // Neither the header's advances nor the other glyphs' lines are this glyph's.
  file = sample
    .replace("CHARS 99", "DWIDTH 5 0")
    .replace("STARTCHAR space", "STARTCHAR a\n{body.join("\n")}\nENDCHAR\nSTARTCHAR space")
  var seen = Set<Text>()
  for index, line in body {
    if Extra.all.any(extra => extra.can_repeat and extra.text == line) { continue }
    keyword = line.cut(' ').0
    if seen.has(keyword) {
      expect complaint(file) == "{18 + index}: the glyph on line 17 has a second {keyword}"
      return
    }

    seen.add(keyword)
  }

  letters = parse(file).letters
  advance = if body.has("DWIDTH 2 0") { 2 } else if body.has("DWIDTH 9 0") { 9 } else { 5 }
  expect letters[' '].advance.pixels == 5
  expect letters.get('a')?.advance.pixels
    == if body.has("ENCODING 97") { some(advance) } else { none }
}

// A font of one glyph, kept or skipped. `header` begins on line 3.
fn with_header(header: [Text], below_glyph: [Text]) -> Text {
  box: List<Text> = ["FONTBOUNDINGBOX 1 1 0 0"]
  bdf_of(box + header, [glyph(each(some('a'), none), 1, "0 0 0 0")] + below_glyph)
}

table Charset | registry: Str   | encoding: Str | is_accepted: Bool {
  unicode     | "ISO10646"      | "1"           | true
  any_plane   | "iso10646"      | ""            | true
  latin_1     | "Iso8859"       | "1"           | true
  unnamed     | ""              | "R"           | true
  latin_9     | "ISO8859"       | "15"          | false
  russian     | "KOI8"          | "R"           | false
  spaced      | "Font Specific" | "1"           | false
}

// What stands before the last two fields of a FONT line, and the dashes that the line then has.
table Family | text: Str                                     | dashes: Int {
  plain      | "-Misc-Tiny-Medium-R-Normal--7-70-75-75-P-30" | 14
  spaced     | " -Misc-Tiny  Sans-Medium-R-Semi Condensed--7-70-75-75-P-30" | 14
  bare       | "x-----------"                                | 13
  empty      | "------------"                                | 14
  hyphened   | "-Misc-Tiny-Sans-Medium-R-Normal--7-70-75-75-P-30" | 15
  short      | "tiny"                                        | 2
}

data FontName { family: Family, charset: Charset, is_quoted: Bool }
type FontNames = List<FontName> where it.size <= 2

fn FontName.line(self) -> Text {
  name = "{@family.text}-{@charset.registry}-{@charset.encoding}"
  if @is_quoted { "FONT \"{name}\"" } else { "FONT {name}" }
}

test "a font is refused just if the set that it names isn't Unicode" (
  names: FontNames,
  stray_names: FontNames,
  properties: Charset?,
) {
  var header = names.map(name => name.line())
  if properties is some(charset) {
    header.push("CHARSET_REGISTRY \"{charset.registry}\"")
    header.push("CHARSET_ENCODING \"{charset.encoding}\"")
  }

  verdict = complaint(with_header(header, stray_names.map(name => name.line())))
  (charset, place) = if properties is some(given) and given != :unnamed {
    (given, "{names.size + 3}: the")
  } else if names.last() is some(name) and name.family.dashes == 14 {
    (name.charset, "{names.size + 2}: the FONT line's")
  } else {
    (Charset.unicode, "")
  }

  set = "{charset.registry}-{charset.encoding}"
  refusal = "{place} character set is {set}, and only ISO10646 and ISO8859-1 are Unicode"
  expect verdict == if charset.is_accepted { "accepted" } else { refusal }
}

test "a FONT line stands for the encoding too, and never for the encoding alone" {
  latin = "FONT -Misc-Tiny-Medium-R-Normal--7-70-75-75-P-30-ISO8859-1"
  expect complaint(with_header([latin, "CHARSET_ENCODING \"5\""], [])) == "accepted"
  expect complaint(with_header([latin, "CHARSET_REGISTRY \"ISO8859\""], []))
    == "4: the character set is ISO8859, and only ISO10646 and ISO8859-1 are Unicode"
}

// The first font ends after any line, or anywhere in a line's first word.
test "a second font is refused wherever it begins" {
  ending = each("\n", "\r\n", "\r")
  first = "{each("", "\u{feff}", "\n ")}{sample}\n\nNotes follow.\nENDFONT\n"
  second = "{each("", "\u{feff}")}{sample}"
  lines = first.split('\n').list()
  opening = try lines.find_where(line => line.contains("STARTFONT"))
  for at in opening + 1..lines.size {
    for kept in 0..=lines[at].cut(' ').0.size {
      file = "{lines[..at].join(ending)}{ending}{lines[at][..kept]}{second}"
      expect complaint(file)
        == "{at + 1}: a second font begins here, so import each font from its own file"
    }
  }
}

test "other text about STARTFONT, or below ENDFONT, changes nothing" {
  line = each("COMMENT STARTFONT", "STARTFONTS 2", "startfont 2.1")
  expect parse(sample.replace("CHARS 99", line)) == parse(sample)
  expect parse("{sample}\n{line}\nFONT_ASCENT 9\nBITMAP\n{sample.trim_prefix("STARTFONT")}")
    == parse(sample)
}

// A line that says how many bits a pixel has.
type Depth = size(Bits?) | property(Bits)
type Bits = Int where -1 <= it <= 8
type Depths = List<Depth> where it.size <= 3

fn Depth.line(self) -> Text {
  match self {
    :size(none) => "SIZE 7 75 75"
    :size(some(bits)) => "SIZE 7 75 75 {bits}"
    :property(bits) => "BITS_PER_PIXEL {bits}"
  }
}

test "a font is refused on the first line of its header that calls it gray" (
  header: Depths,
  stray: Bits,
) {
  file = with_header(header.map(depth => depth.line()), [Depth.property(stray).line()])
  for at, depth in header {
    reason = match depth {
      :size(some(bits)) if bits != 1 => "with {bits} bits for each pixel"
      :property(bits) if bits != 1 => "since its BITS_PER_PIXEL isn't 1"
      else => continue
    }

    expect complaint(file) == "{at + 3}: this is a gray font, {reason}"
    return
  }

  expect complaint(file) == "accepted"
}
