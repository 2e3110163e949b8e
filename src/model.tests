// Generates whole fonts as source text, takes them through every stage, and compares what they draw
// with a model that follows README.md and shares no code with the program.
import ./compile { compile }
import ./font { Font }
import ./font_file { decode, encode }
import ./render { Renderer }
import ./subset { subset }

// The gaps between these codes make ranges with empty slots, and ranges that stand apart.
const alphabet: List<Char> = ['a', 'b', 'c', 'f', 'j', 'p', 'é', '😀']

type Slot = Int where 0 <= it < 8
type Shift = Int where -3 <= it <= 3
type ClassNumber = Int where 0 <= it < 3
type Uses = List<(Slot, Shift, Shift)> where it.size <= 2
type Slots = List<Slot> where it.size <= 12

data Sketch {
  is_shape: Bool,
  pixels: u16,  // A bit for each cell of a drawing that's four by four.
  offset: (Shift, Shift),
  advance: Slot?,
  uses: Uses,
  left_class: ClassNumber?,
  right_class: ClassNumber?,
}

data Plan { sketches: [Sketch; 8], kerns: [[Shift; 3]; 3] }

// A sketch can only use those of a lower rank. That rules out loops, and unlike the order of the
// slots, it lets a part be defined before or after its user.
fn rank(slot: Int) -> Int { slot * 5 % 8 }

fn Plan.uses_of(self, slot: Int) -> List<(Slot, Shift, Shift)> {
  @sketches[slot].uses.filter(((part, _, _)) => rank(part) < rank(slot))
}

fn Plan.name_of(self, slot: Int) -> Text {
  if @sketches[slot].is_shape { "shape{slot}" } else { "{alphabet[slot]}" }
}

fn Sketch.is_drawn(self, x: Int, y: Int) -> Bool { (@pixels >> (4 * y + x)) & 1 == 1 }

fn Plan.source(self) -> Text {
  var text = "height 4\n"
  for slot, sketch in @sketches {
    text.add("{if sketch.is_shape { "shape" } else { "letter" }} {@name_of(slot)}\n")
    text.add("offset {sketch.offset.0} {sketch.offset.1}\n")
    if sketch.advance is some(advance) { text.add("advance {advance}\n") }
    for (part, dx, dy) in @uses_of(slot) { text.add("use {@name_of(part)} {dx} {dy}\n") }
    for y in 0..4 {
      for x in 0..4 {
        text.add(if sketch.is_drawn(x, y) { "#" } else { "." })
      }

      text.add("\n")
    }

    if sketch.is_shape { continue }
    if sketch.left_class is some(class) { text.add("left c{class} {alphabet[slot]}\n") }
    if sketch.right_class is some(class) { text.add("right c{class} {alphabet[slot]}\n") }
  }

  // These letters are only here so that every class has a member.
  for class in 0..3 {
    text.add("letter {class}\nadvance 1\nleft c{class} {class}\nright c{class} {class}\n")
    for other in 0..3 { text.add("kern c{class} c{other} {@kerns[class][other]}\n") }
  }

  text
}

fn Plan.stamp(
  self,
  slot: Int,
  left: Int,
  top: Int,
  edit ink: Set<(Int, Int)>,
  edit used: Set<Int>,
) {
  used.add(slot)
  sketch = @sketches[slot]
  for y in 0..4 {
    for x in 0..4 {
      if sketch.is_drawn(x, y) {
        ink.add((left + sketch.offset.0 + x, top + sketch.offset.1 + y))
      }
    }
  }

  for (part, dx, dy) in @uses_of(slot) { @stamp(part, left + dx, top + dy, edit ink, edit used) }
}

data Picture { ink: Set<(Int, Int)>, width: Int }

// Also returns the slots that it drew with.
fn Plan.draw(self, text: [Slot]) -> (Picture, Set<Int>) {
  var ink = Set<(Int, Int)>(), used = Set<Int>(), pen = 0
  for index, slot in text {
    sketch = @sketches[slot]
    if index > 0
        and @sketches[text[index - 1]].left_class is some(row)
        and sketch.right_class is some(column) {
      pen += @kerns[row][column]
    }

    @stamp(slot, pen, 0, edit ink, edit used)
    pen += if sketch.advance is some(advance) { advance } else { sketch.offset.0 + 4 }
  }

  (Picture { ink, width: pen }, used)
}

fn picture_of(font: Font, text: [Char]) -> Picture {
  line = Renderer(font).draw(text)
  var ink = Set<(Int, Int)>()
  for y in line.image.area.top..line.image.area.bottom {
    for x in line.image.area.left..line.image.area.right {
      if line.image.is_lit(x, y) { ink.add((x, y)) }
    }
  }

  Picture { ink, width: line.width }
}

test "from source to subset, a font draws what the model does" (plan: Plan, typed: Slots) {
  drawable = typed.filter(slot => not plan.sketches[slot].is_shape)
  text = drawable.map(slot => alphabet[slot])
  (expected, used) = plan.draw(drawable)

  full_file = encode(compile(plan.source()))
  full = decode(full_file)
  expect picture_of(full, text) == expected

  wanted = Set.of(typed.map(slot => alphabet[slot]))
  small_file = encode(subset(full, wanted))
  small = decode(small_file)
  expect picture_of(small, text) == expected
  expect Renderer(small).draw(text) == Renderer(full).draw(text)  // The frame is the same too.

  expect small.glyphs.size == used.size
  expect small.lacking(alphabet) == alphabet.filter(character => not text.has(character))
  expect small_file.size <= full_file.size
  expect encode(subset(small, wanted)) == small_file
}

// Leaving out characters that share a glyph saves no glyph, so this is the hard case for the size.
test "leaving out characters never makes a file larger" (in_full: u32, wanted: u32) {
  codes = List.filled_by(32, bit => bit).filter(bit => (in_full >> bit) & 1 == 1)
  letters = codes.map(code => " U+{code.hex(4)}").join("")
  full = compile("height 1\nletter z{letters}\n#")
  kept = codes.filter(bit => (wanted >> bit) & 1 == 1).map(code => Char(u8(code)))
  expect encode(subset(full, Set.of(kept + ['z']))).size <= encode(full).size
}
