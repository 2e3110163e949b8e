// Generates BDFs from pixels, and checks that those pixels are what a device draws from the full
// font and from a subset. The model follows README.md and shares no code with the program.
import ./compile { compile }
import ./firmware { Firmware, Picture }
import ./font { Font }
import ./font_file { encode }
import ./imports { Imported }
import ./source { parse }
import ./subset { subset }

const alphabet: List<Char> = ['\u{0}', 'a', '\u{e000}', '\u{10ffff}']

type Rows = Int where 0 <= it <= 128
type Shift = Int where -140 <= it <= 140
type Width = Int where 0 <= it <= 19
type Few = Int where 0 <= it <= 3
type Step = Int where -1 <= it <= 256

// The bits of `pattern` repeat to fill the rows, and the padding after each one too.
data Sketch {
  width: Width,
  height: Few,
  x: Shift,
  y: Shift,
  pattern: u64,
  spare_digits: Few,
  advance: Step?,
}

table Ending | text: Str {
  lf         | "\n"
  crlf       | "\r\n"
  cr         | "\r"
  spaced     | " \t\n\n "
  noted      | "\nCOMMENT ENDFONT\n"
}

data Face {
  ascent: Shift,
  descent: Shift,
  has_properties: Bool,
  advance: u8,
  sketches: [Sketch?; 4],
  is_lower_case: Bool,
  ending: Ending,
}

// A letter of the source is one pixel at the top of the line.
data Plan { height: Few, baseline: Rows?, faces: List<Face>, is_own: [Bool; 4] }
  where 1 <= faces.size <= 3

fn Sketch.bit(self, column: Int, row: Int) -> u64 { (@pattern >> ((row * 23 + column) % 61)) & 1 }

fn Sketch.hex_rows(self) -> List<Text> {
  List.filled_by(@height, row => {
    var digits = ""
    for at in 0..max((@width + 3) / 4 + @spare_digits, 1) {
      digits.add(Int([0, 1, 2, 3].sum(n => @bit(4 * at + n, row) << (3 - n))).hex(1))
    }

    digits
  })
}

fn Face.text(self) -> Text {
  var lines: List<Text> = ["STARTFONT 2.1", "DWIDTH {@advance} 0"]
  if @has_properties {
    lines.extend(["FONT_ASCENT {@ascent}", "FONT_DESCENT {@descent}", "FONTBOUNDINGBOX 1 2 3 4"])
  } else {
    lines.push("FONTBOUNDINGBOX 1 {@ascent + @descent} 3 {-@descent}")
  }

  for slot, each in @sketches {
    sketch = each else continue
    lines.extend(["STARTCHAR c{slot}", "ENCODING {Int(alphabet[slot])}"])
    if sketch.advance is some(advance) { lines.push("DWIDTH {advance} 0") }
    lines.extend(["BBX {sketch.width} {sketch.height} {sketch.x} {sketch.y}", "BITMAP"])
    lines.extend(sketch.hex_rows().map(row => if @is_lower_case { row } else { row.upper_ascii() }))
    lines.push("ENDCHAR")
  }

  lines.push("ENDFONT")
  lines.join(@ending.text)
}

// Scales each number down to `reach`. A bounding box can't have a negative height, so a face whose
// measures would give it one has properties.
fn Plan.within(self, reach: Int) -> Plan {
  var plan = copy self
  if plan.baseline is some(rows) { plan.baseline = rows % (reach + 1) }
  for edit face in plan.faces {
    (face.ascent, face.descent) = (face.ascent % (reach + 1), face.descent % (reach + 1))
    if face.ascent + face.descent < 0 { face.has_properties = true }
    for edit each in face.sketches {
      if edit each is some(sketch) {
        (sketch.x, sketch.y) = (sketch.x % (reach + 1), sketch.y % (reach + 1))
      }
    }
  }

  plan
}

fn Plan.build(self) -> Font {
  var text = if @height > 0 { "height {@height}\n" } else { "" }
  for slot, is_own in @is_own {
    if is_own { text.add("letter U+{Int(alphabet[slot]).hex(4)}\n#\n") }
  }

  for _ in @faces { text.add("import face.bdf\n") }
  if @baseline is some(rows) { text.add("baseline {rows}\n") }
  compile(parse(text), @faces.map(face => Imported("face.bdf", face.text())))
}

fn Plan.rows_above(self) -> Int { @baseline else @faces[0].ascent }

fn Plan.line_height(self) -> Int {
  if @height > 0 { @height } else { @rows_above() + @faces[0].descent }
}

fn Plan.draw(self, slot: Int) -> Picture? {
  if @is_own[slot] { return Picture { ink: Set.of([(0, 0)]), width: 1 } }
  face = try @faces.first_where(face => face.sketches[slot] is not none)
  sketch = try face.sketches[slot]

  // The bottom row is y rows above the last row that's above the baseline.
  var ink = Set<(Int, Int)>()
  for up in 0..sketch.height {
    for column in 0..sketch.width {
      if sketch.bit(column, sketch.height - 1 - up) == 1 {
        ink.add((sketch.x + column, @rows_above() - 1 - sketch.y - up))
      }
    }
  }

  Picture { ink, width: sketch.advance else face.advance }
}

fn fits(picture: Picture) -> Bool {
  0 <= picture.width <= 255 and picture.ink.all(((x, y)) => x.abs() <= 127 and y.abs() <= 127)
}

// With a reach of 6 most fonts are accepted, and 140 goes past the limits.
test "from BDF to subset, a letter has the pixels and advance that it was given" (
  rough: Plan,
  is_kept: [Bool; 4],
) {
  plan = rough.within(each(6, 140))
  pictures = List.filled_by(4, slot => plan.draw(slot))
  if not (1 <= plan.line_height() <= 128) or pictures.any(each => each is some(p) and not fits(p)) {
    expect plan.build() fails _
    return
  }

  font = plan.build()
  kept = Set.of([0, 1, 2, 3].filter(slot => is_kept[slot]).map(slot => alphabet[slot]))
  full_file = encode(font)
  small_file = encode(subset(font, kept))
  full = Firmware(full_file)
  small = Firmware(small_file)
  expect full.line_height() == plan.line_height() and small.line_height() == plan.line_height()
  expect font.glyphs.size == pictures.count(picture => picture is not none)

  for slot, character in alphabet {
    expect full.has(character) == (pictures[slot] is not none)
    expected = pictures[slot] else continue
    expect full.draw([character]) == expected
    if is_kept[slot] { expect small.draw([character]) == expected }
  }
}

test "a BDF that's cut off isn't read" (rough: Face, lost: u16) {
  text = Face { ..rough, has_properties: true }.text()
  expect Imported("face.bdf", text).font.letters.size
    == rough.sketches.count(each => each is not none)
  expect Imported("face.bdf", text[..text.size - 1 - lost % text.size]) fails _
}
