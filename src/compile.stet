// Turns a source into a font: looks up names, crops drawings and puts parts before their users.
import graph
import ./bitmap { Bitmap }
import ./font { Font, Glyph, GlyphId, Part }
import ./source { Definition, Mistake, Name }

// The position of each name's definition in the source.
type Directory { positions: Map<Name, Int> }

pub fn compile(text: Str) -> Font fails Mistake {
  parsed = source.parse(text)
  definitions = parsed.definitions
  directory = Directory(definitions)

  var font = Font(parsed.height)
  var ids = List<GlyphId?>.filled(definitions.size, none)
  for position in parts_first(definitions, directory) {
    definition = definitions[position]
    parts = definition.parts.map(part => {
      glyph = ids[directory.find(part.name, part.line)] else panic("parts are added first")
      Part { glyph, dx: part.dx, dy: part.dy }
    })

    glyph = Glyph { advance: advance_of(definition, parts, font), drawing: crop(definition), parts }
    id = font.add_glyph(glyph) catch refusal { fail mistake_in(definition, refusal.message) }
    ids[position] = id
    for name in definition.names {
      if name is :letter(character) { font.assign(character, id) }
    }
  }

  font
}

fn Directory.new(definitions: [Definition]) -> Directory {
  var positions = Map<Name, Int>()
  for position, definition in definitions {
    for name in definition.names {
      if positions.get(name) is some(first) {
        message = "`{name}` was already defined on line {definitions[first].line}"
        fail Mistake { line: definition.line, message }
      }

      positions[name] = position
    }
  }

  Directory { positions }
}

fn Directory.find(self, name: Name, line: Int) -> Int {
  @positions.get(name) else fail Mistake { line, message: "`{name}` isn't defined" }
}

// Orders the definitions so that each follows its parts, and rejects a loop, even an unused one.
fn parts_first(definitions: [Definition], directory: Directory) -> List<u32> {
  uses = definitions.map(each => each.parts.map(part => directory.find(part.name, part.line)))
  graph.Graph.of_lists(uses).reverse_toposort() catch cycle {
    first = definitions[cycle.nodes[0]]
    steps = cycle.nodes.map(position => "{definitions[position].names[0]} -> ").join("")
    fail mistake_in(first, "is assembled from itself: {steps}{first.names[0]}")
  }
}

fn crop(definition: Definition) -> Bitmap {
  (left, top) = definition.offset else (0, 0)
  var pixels = List<(Int, Int)>()
  for y, row in definition.rows {
    for x, pixel in row.bytes {
      if pixel == '#' { pixels.push((left + x, top + y)) }
    }
  }

  Bitmap.of_pixels(pixels)
}

// With no `advance` line, the pen moves to the drawing's right edge, or else as the first part
// does.
fn advance_of(definition: Definition, parts: [Part], font: Font) -> u8 {
  if definition.advance is some(advance) { return advance }
  if definition.rows.first() is some(row) {
    (left, _) = definition.offset else (0, 0)

    // An accent that's drawn wholly to the left of its origin doesn't move the pen.
    return u8.of(max(left + row.size, 0))
      else fail mistake_in(definition, "is too wide for an advance of at most 255")
  }

  first = parts.first() else fail mistake_in(definition, "needs pixels, a `use` or an `advance`")
  font.glyphs[first.glyph].advance
}

fn mistake_in(definition: Definition, problem: Str) -> Mistake {
  Mistake { line: definition.line, message: "`{definition.names[0]}` {problem}" }
}
