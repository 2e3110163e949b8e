// Generates whole fonts as source text, takes them through every stage, and compares what they draw
// with a model that follows README.md and shares no code with the program.
import ./compile { compile }
import ./firmware { Firmware, Picture }
import ./font { Font }
import ./font_file { decode, encode }
import ./render { Renderer }
import ./source { parse }
import ./subset { subset }

// The characters that each slot may stand for. The gaps between their codes make ranges with empty
// slots, and ranges that stand apart.
const alphabet: List<List<Char>> = [
  ['a', 'A', 'а'],
  ['b', '\u{0}', 'q'],
  ['c', 'd', '#'],
  ['f', ' ', '\u{d7ff}'],
  ['j', '\u{e000}', '/'],
  ['p', '\u{ffff}', '\u{10000}'],
  ['é', 'ÿ', 'Ā'],
  ['😀', '\u{10ffff}', 'U'],
]

type Slot = Int where 0 <= it < 8
type Shift = Int where -127 <= it <= 127
type Length = Int where 1 <= it <= 255
type Thickness = Int where 1 <= it <= 5
type OneOfThree = Int where 0 <= it < 3
type Choices = List<Choice> where it.size <= 12

// A slot, and which of its characters to call it by.
data Choice { slot: Slot, alias: OneOfThree }
data Placement { choice: Choice, dx: Shift, dy: Shift }

// Only one side is long, which keeps the test quick. The bits of `pattern` repeat to fill the rows.
data Rows { length: Length, thickness: Thickness, is_tall: Bool, pattern: u64 }

data Sketch {
  is_shape: Bool,
  last_alias: OneOfThree,
  rows: Rows?,
  offset: (Shift, Shift),
  advance: u8?,
  uses: List<Placement>,
  left_class: OneOfThree?,
  right_class: OneOfThree?,
} where uses.size <= 3

type Height = Int where 1 <= it <= 128

data Plan { height: Height, sketches: [Sketch; 8], kerns: [[Shift?; 3]; 3] }

type Ink = Set<(Int, Int)>

fn Rows.width(self) -> Int {
  if @is_tall { @thickness } else { @length }
}

fn Rows.height(self) -> Int {
  if @is_tall { @length } else { @thickness }
}

fn Rows.is_drawn(self, x: Int, y: Int) -> Bool { (@pattern >> ((y * @width() + x) % 61)) & 1 == 1 }

fn Sketch.own_ink(self) -> Ink {
  var ink = Ink()
  rows = @rows else return ink
  for y in 0..rows.height() {
    for x in 0..rows.width() {
      if rows.is_drawn(x, y) { ink.add((x, y)) }
    }
  }

  ink
}

fn moved(ink: Ink, dx: Int, dy: Int) -> Ink { Set.of(ink.map(((x, y)) => (x + dx, y + dy))) }

// A sketch can only use those of a lower rank. That rules out loops, and unlike the order of the
// slots, it lets a part be defined before or after its user. It also turns a rank back into a slot.
fn rank(slot: Int) -> Int { slot * 5 % 8 }

// Makes a plan of any numbers into one that has no loop, and no ink farther out than `reach`. What
// would go farther is put right at that limit.
fn Plan.within(self, reach: Int) -> Plan {
  var plan = copy self
  for edit row in plan.kerns {
    for edit kern in row {
      if kern is some(pixels) { kern = pixels % (reach + 1) }
    }
  }

  for place in 0..8 {
    var sketch = copy @sketches[rank(place)]
    if sketch.advance is some(advance) { sketch.advance = u8(Int(advance) % (2 * reach + 2)) }
    if edit sketch.rows is some(rows) { rows.length = (rows.length - 1) % (2 * reach + 1) + 1 }
    sketch.offset = shift_within(reach, sketch.own_ink(), sketch.offset.0, sketch.offset.1)

    if place == 0 { sketch.uses.clear() }
    for edit part in sketch.uses {
      part.choice.slot = rank(part.choice.slot % place)
      (part.dx, part.dy) = shift_within(reach, plan.ink_of(part.choice.slot), part.dx, part.dy)
    }

    if sketch.rows is none and sketch.uses.is_empty() { sketch.advance = sketch.advance else 2 }
    plan.sketches[rank(place)] = sketch
  }

  plan
}

fn shift_within(reach: Int, ink: Ink, dx: Int, dy: Int) -> (Shift, Shift) {
  var right = dx % (reach + 1), down = dy % (reach + 1)
  for (x, y) in ink {
    right = right.clamp(-reach - x, reach - x)
    down = down.clamp(-reach - y, reach - y)
  }

  (right, down)
}

fn Plan.letters_of(self, slot: Int) -> List<Char> {
  sketch = @sketches[slot]
  if sketch.is_shape { [] } else { alphabet[slot][..sketch.last_alias + 1] }
}

fn Plan.letter_for(self, choice: Choice) -> Char {
  alphabet[choice.slot][min(choice.alias, @sketches[choice.slot].last_alias)]
}

fn spelled(letter: Char) -> Text {
  if letter is '!'..='а' | '😀' { "{letter}" } else { "U+{Int(letter).hex(4)}" }
}

fn Plan.name_for(self, choice: Choice) -> Text {
  if @sketches[choice.slot].is_shape { "shape{choice.slot}" } else { spelled(@letter_for(choice)) }
}

fn Plan.source(self) -> Text {
  var text = "height {@height}\n"
  for slot, sketch in @sketches {
    letters = @letters_of(slot).map(letter => spelled(letter))
    text.add(if sketch.is_shape { "shape shape{slot}\n" } else { "letter {letters.join(" ")}\n" })
    if sketch.offset != (0, 0) { text.add("offset {sketch.offset.0} {sketch.offset.1}\n") }
    if sketch.advance is some(advance) { text.add("advance {advance}\n") }
    for part in sketch.uses {
      text.add("use {@name_for(part.choice)} {part.dx} {part.dy}\n")
    }

    if sketch.rows is some(rows) {
      for y in 0..rows.height() {
        for x in 0..rows.width() {
          text.add(if rows.is_drawn(x, y) { "#" } else { "." })
        }

        text.add("\n")
      }
    }

    if sketch.is_shape { continue }
    if sketch.left_class is some(class) { text.add("left c{class} {letters[0]}\n") }
    if sketch.right_class is some(class) {
      text.add("right c{class} {letters[sketch.last_alias]}\n")
    }
  }

  // These letters are only here so that every class has a member.
  for class in 0..3 {
    text.add("letter {class}\nadvance 1\nleft c{class} {class}\nright c{class} {class}\n")
    for other, kern in @kerns[class] {
      if kern is some(pixels) { text.add("kern c{class} c{other} {pixels}\n") }
    }
  }

  text
}

fn Plan.ink_of(self, slot: Int) -> Ink {
  sketch = @sketches[slot]
  var ink = moved(sketch.own_ink(), sketch.offset.0, sketch.offset.1)
  for part in sketch.uses {
    ink.add_all(moved(@ink_of(part.choice.slot), part.dx, part.dy))
  }

  ink
}

fn Plan.advance_of(self, slot: Int) -> Int {
  sketch = @sketches[slot]
  if sketch.advance is some(advance) { return advance }
  if sketch.rows is some(rows) { return max(sketch.offset.0 + rows.width(), 0) }
  @advance_of(sketch.uses[0].choice.slot)
}

// The slot, and all that it's assembled from.
fn Plan.slots_in(self, slot: Int) -> List<Int> {
  @sketches[slot].uses.flat_map(part => @slots_in(part.choice.slot)) + [slot]
}

// Two slots are look-alikes if these are equal.
fn Plan.look_of(self, slot: Int) -> Text {
  sketch = @sketches[slot]
  ink = moved(sketch.own_ink(), sketch.offset.0, sketch.offset.1).keys().sorted()
  parts = sketch.uses.map(part => "{@look_of(part.choice.slot)} at {part.dx} {part.dy}")
  "({@advance_of(slot)} {ink} {parts.join(" ")})"
}

fn Plan.kern(self, left: Int, right: Int) -> Int {
  row = @sketches[left].left_class else return 0
  column = @sketches[right].right_class else return 0
  @kerns[row][column] else 0
}

// Each look needs a glyph, and one more for each other way that its letters are kerned.
fn Plan.fewest_glyphs(self, letters: [Int]) -> Int {
  var ways = Map<Text, Set<List<(Int, Int)>>>()
  for slot in Set.of(letters.flat_map(letter => @slots_in(letter))) {
    edit kernings = ways.get_or_insert(@look_of(slot), Set())
    if letters.has(slot) {
      kernings.add(letters.map(other => (@kern(slot, other), @kern(other, slot))))
    }
  }

  ways.values().sum(kernings => max(kernings.size, 1))
}

fn Plan.draw(self, text: [Choice]) -> Picture {
  var ink = Ink(), pen = 0
  for index, choice in text {
    if index > 0 { pen += @kern(text[index - 1].slot, choice.slot) }
    ink.add_all(moved(@ink_of(choice.slot), pen, 0))
    pen += @advance_of(choice.slot)
  }

  Picture { ink, width: pen }
}

fn Plan.is_past_a_limit(self) -> Bool {
  for slot in 0..8 {
    if @advance_of(slot) > 255 { return true }
    if @ink_of(slot).any(((x, y)) => x.abs() > 127 or y.abs() > 127) { return true }
  }

  false
}

fn picture_of(font: Font, text: [Char]) -> Picture {
  line = Renderer(font).draw(text)
  var ink = Set<(Int, Int)>()
  for y in line.image.area.top..line.image.area.bottom {
    for x in line.image.area.left..line.image.area.right {
      if line.image.is_lit(x, y) { ink.add((x, y)) }
    }
  }

  Picture { ink, width: line.width }
}

// A reach of 4 makes letters overlap, 127 takes each number to its limit, and 128 goes just past.
test "from source to subset, a font draws what the model does" (rough: Plan, typed: Choices) {
  set_time_limit(120s)
  check_against_model(rough.within(each(4, 127, 128)), typed)
}

// Leaves so few ways to draw, assemble and kern a letter that most fonts have look-alikes, some
// that only their kerning keeps apart, and some that just miss. Twin classes are kerned alike.
fn Plan.crowded(self, has_twin_classes: Bool) -> Plan {
  var plan = copy self
  for edit row in plan.kerns {
    for edit kern in row {
      kern = if kern is some(pixels) and pixels % 2 != 0 { 1 } else { 0 }
    }
  }

  if has_twin_classes {
    plan.kerns[1] = plan.kerns[0]
    for edit row in plan.kerns { row[1] = row[0] }
  }

  for slot in 0..8 {
    edit sketch = plan.sketches[slot]
    if has_twin_classes {
      sketch.left_class = sketch.left_class else slot % 2
      sketch.right_class = sketch.right_class else slot / 4
    }

    pattern = sketch.rows?.pattern else 0
    sketch.rows = Rows { length: 2, thickness: 1, is_tall: false, pattern: pattern % 3 }
    sketch.offset = (0, 0)
    sketch.advance = if sketch.advance is some(advance) and advance % 4 == 3 { 3 } else { 2 }
    if sketch.uses.size == 3 { sketch.uses.clear() }
    for edit part in sketch.uses { (part.dx, part.dy) = (part.dx % 4 / 3, 0) }
  }

  plan.within(4)
}

test "a subset has as few glyphs as its look-alikes allow, and draws the same" (
  rough: Plan,
  is_left_out: [Bool; 8],
) {
  set_time_limit(120s)
  slots = List.filled_by(8, slot => slot).filter(slot => not is_left_out[slot])
  every_pair = slots.flat_map(left => slots.flat_map(right => [left, right]))
  check_against_model(
    rough.crowded(each(false, true)),
    every_pair.map(slot => Choice { slot, alias: 0 }),
  )
}

fn check_against_model(plan: Plan, typed: [Choice]) {
  if plan.is_past_a_limit() {
    expect compile(parse(plan.source())) fails _
    return
  }

  drawable = typed.filter(choice => not plan.sketches[choice.slot].is_shape)
  text = drawable.map(choice => plan.letter_for(choice))
  expected = plan.draw(drawable)

  full_file = encode(compile(parse(plan.source())))
  full = decode(full_file)
  expect picture_of(full, text) == expected
  expect Firmware(full_file).draw(text) == expected

  wanted = Set.of(typed.map(choice => plan.letter_for(choice)))
  small_file = encode(subset(full, wanted))
  small = decode(small_file)
  expect picture_of(small, text) == expected
  expect Renderer(small).draw(text) == Renderer(full).draw(text)  // The frame is the same too.

  device = Firmware(small_file)
  expect device.draw(text) == expected and device.line_height() == plan.height

  characters = alphabet.flatten().sorted()
  expect characters.all(character => device.has(character) == text.has(character))
  expect small.lacking(characters) == characters.filter(character => not text.has(character))
  expect small.glyphs.size == plan.fewest_glyphs(drawable.map(choice => choice.slot))
  expect small_file.size <= full_file.size
  expect encode(subset(small, wanted)) == small_file
}

// Leaving out characters that share a glyph saves no glyph, so this is the hard case for the size.
test "leaving out characters never makes a file larger" (in_full: u32, wanted: u32) {
  codes = List.filled_by(32, bit => bit).filter(bit => (in_full >> bit) & 1 == 1)
  letters = codes.map(code => " U+{code.hex(4)}").join("")
  full = compile(parse("height 1\nletter z{letters}\n#"))
  kept = codes.filter(bit => (wanted >> bit) & 1 == 1).map(code => Char(u8(code)))
  expect encode(subset(full, Set.of(kept + ['z']))).size <= encode(full).size
}
