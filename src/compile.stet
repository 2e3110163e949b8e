// Turns a source into a font: looks up names, crops drawings and puts parts before their users.
import graph
import ./bitmap { Bitmap, Point }
import ./font { Class, Font, Glyph, GlyphId, Kerning, Part, max_classes }
import ./source { Definition, Kern, Membership, Mistake, Name }

// The position of each name's definition in the source.
type Directory { positions: Map<Name, Int> }

// The kerning classes for one side of a pair, by their names and by their members' positions.
type Classes { side: Text, named: Map<Text, Class> = Map(), members: Map<Int, Class> = Map() }

pub fn compile(text: Str) -> Font fails Mistake {
  parsed = source.parse(text)
  definitions = parsed.definitions
  directory = Directory(definitions)
  left = Classes("left", parsed.left, directory)
  right = Classes("right", parsed.right, directory)

  var font = Font(parsed.height, kerning_table(parsed.kerns, left, right))
  var ids = List<GlyphId?>.filled(definitions.size, none)
  for position in parts_first(definitions, directory) {
    definition = definitions[position]
    parts = definition.parts.map(part => {
      glyph = ids[directory.find(part.name, part.line)] else panic("parts are added first")
      Part { glyph, dx: part.dx, dy: part.dy }
    })

    glyph = Glyph {
      advance: advance_of(definition, parts, font),
      drawing: crop(definition),
      parts,
      left_class: left.members.get(position),
      right_class: right.members.get(position),
    }

    id = font.add_glyph(glyph) catch refusal { fail mistake_in(definition, refusal.message) }
    ids[position] = id
    for name in definition.names {
      if name is :letter(character) { font.assign(character, id) }
    }
  }

  font
}

fn Directory.new(definitions: [Definition]) -> Directory {
  var positions = Map<Name, Int>()
  for position, definition in definitions {
    for name in definition.names {
      if positions.get(name) is some(first) {
        message = "`{name}` was already defined on line {definitions[first].line}"
        fail Mistake { line: definition.line, message }
      }

      positions[name] = position
    }
  }

  Directory { positions }
}

fn Directory.find(self, name: Name, line: Int) -> Int {
  @positions.get(name) else fail Mistake { line, message: "`{name}` isn't defined" }
}

// Orders the definitions so that each follows its parts, and rejects a loop, even an unused one.
fn parts_first(definitions: [Definition], directory: Directory) -> List<u32> {
  uses = definitions.map(each => each.parts.map(part => directory.find(part.name, part.line)))
  graph.Graph.of_lists(uses).reverse_toposort() catch cycle {
    first = definitions[cycle.nodes[0]]
    steps = cycle.nodes.map(position => "{definitions[position].names[0]} -> ").join("")
    fail mistake_in(first, "is assembled from itself: {steps}{first.names[0]}")
  }
}

fn crop(definition: Definition) -> Bitmap {
  claim every p: Point { result.has_ink(p.x, p.y) == definition.has_ink(p.x, p.y) }
  claim result.is_cropped()

  (left, top) = definition.offset else (0, 0)
  var pixels = List<(Int, Int)>()
  for y, row in definition.rows {
    invariant every p: Point {
      (any at in pixels { at.0 == p.x and at.1 == p.y })
        == (p.y < top + y and definition.has_ink(p.x, p.y))
    }

    for x, pixel in row.bytes {
      invariant every p: Point {
        (any at in pixels { at.0 == p.x and at.1 == p.y })
          == ((p.y < top + y or (p.y == top + y and p.x < left + x))
            and definition.has_ink(p.x, p.y))
      }

      if pixel == '#' { pixels.push((left + x, top + y)) }
    }
  }

  Bitmap.of_pixels(pixels)
}

// With no `advance` line, the pen moves to the drawing's right edge, or else as the first part
// does.
fn advance_of(definition: Definition, parts: [Part], font: Font) -> u8 {
  if definition.advance is some(advance) { return advance }
  if definition.rows.first() is some(row) {
    (left, _) = definition.offset else (0, 0)

    // An accent that's drawn wholly to the left of its origin doesn't move the pen.
    return u8.of(max(left + row.size, 0))
      else fail mistake_in(definition, "is too wide for an advance of at most 255")
  }

  first = parts.first() else fail mistake_in(definition, "needs pixels, a `use` or an `advance`")
  font.glyphs[first.glyph].advance
}

fn Classes.new(side: Str, memberships: [Membership], directory: Directory) -> Classes {
  var classes = Classes { side }
  for membership in memberships {
    line = membership.line
    class = classes.named.get(membership.class)
      else Class.of(classes.named.size)
      else fail Mistake { line, message: "a font can hold only {max_classes} {side} classes" }
    classes.named[membership.class] = class

    for letter in membership.letters {
      name = Name.letter(letter)
      position = directory.find(name, line)
      if classes.members.get(position) is some(other) and other != class {
        fail Mistake { line, message: "`{name}` is already in another {side} class" }
      }

      classes.members[position] = class
    }
  }

  classes
}

fn Classes.find(self, name: Str, line: Int) -> Class {
  @named.get(name) else fail Mistake { line, message: "there's no {@side} class `{name}`" }
}

fn kerning_table(kerns: [Kern], left: Classes, right: Classes) -> Kerning {
  var rows = List.filled(left.named.size, List.filled(right.named.size, i8(0)))
  var lines = Map<(Class, Class), Int>()
  for kern in kerns {
    row = left.find(kern.left_class, kern.line)
    column = right.find(kern.right_class, kern.line)
    if lines.get((row, column)) is some(first) {
      fail Mistake { line: kern.line, message: "this pair was already kerned on line {first}" }
    }

    lines[(row, column)] = kern.line
    rows[row][column] = kern.pixels
  }

  Kerning { column_count: u8(right.named.size), rows }
}

fn mistake_in(definition: Definition, problem: Str) -> Mistake {
  Mistake { line: definition.line, message: "`{definition.names[0]}` {problem}" }
}
