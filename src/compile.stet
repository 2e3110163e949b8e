// Turns a source into a font: looks up names, crops drawings and puts parts before their users.
part compile_proofs

import graph
import ./bitmap { Bitmap, Point }
import ./font { Class, Font, Glyph, GlyphId, Kerning, LineHeight, Part, max_classes }
import ./imports { Imported, imports_are_as_given, line_height, with_imports }
import ./meaning { glyph_ink }
import ./parsing { Mistake }
import ./source { Definition, Drawing, Kern, Membership, Name, Source }
import ./source_meaning {
  applies_to, bottoms_out, drawn_advance, drawn_ink, has_imports_of, has_kerning_of, has_letters_of,
  has_no_loop, height_of, is_member, own_advance, position_of,
}

// The position of each name's definition in the source.
type Directory { positions: Map<Name, Int> }

// The kerning classes for one side of a pair, by their names and by their members' positions.
type Classes { side: Text, named: Map<Text, Class> = Map(), members: Map<Int, Class> = Map() }

// `imported` has a font for each of the source's imports, in order.
pub fn compile(take parsed: Source, imported: [Imported] = []) -> Font fails Mistake {
  require imported.size == parsed.imports.size
  claim if succeeds { result.height == height_of(old parsed, imported) }
  claim if succeeds { has_imports_of(result, old parsed, imported) }
  claim if succeeds {
    has_letters_of(result, with_imports(old parsed, imported).definitions)
  }

  claim if succeeds { has_kerning_of(result, with_imports(old parsed, imported)) }
  claim if succeeds { has_no_loop(with_imports(old parsed, imported).definitions) }
  claim if succeeds {
    every glyph in result.glyphs { glyph.drawing.is_cropped() }
  }

  height = line_height(parsed, imported)
  whole = with_imports(parsed, imported)
  font = assemble(whole, height)
  proof imports_are_as_given(font, whole.definitions, old parsed, imported)
  font
}

// `whole` is a source with its imported letters added.
fn assemble(whole: Source, height: LineHeight) -> Font {
  claim if succeeds { result.height == height }
  claim if succeeds { has_letters_of(result, whole.definitions) }
  claim if succeeds { has_kerning_of(result, whole) }
  claim if succeeds { has_no_loop(whole.definitions) }
  claim if succeeds {
    every glyph in result.glyphs { glyph.drawing.is_cropped() }
  }

  definitions = whole.definitions
  directory = Directory(definitions)
  left = Classes("left", whole.left, directory)
  right = Classes("right", whole.right, directory)

  var font = Font(height, kerning_table(whole.kerns, left, right))
  var ids = List<GlyphId?>.filled(definitions.size, none)
  order = parts_first(definitions, directory)
  spec kerning = font.kerning
  for done, position in order {
    invariant font.glyphs.size == done and font.height == height
    invariant every at, id in ids {
      if id is some(n) { n < done and Int(order[n]) == at }
    }

    invariant are_compiled(font.glyphs, definitions, order)
    invariant every glyph in font.glyphs { glyph.drawing.is_cropped() }
    invariant are_assigned(font, definitions, order)
    invariant font.kerning == kerning and have_classes(font.glyphs, order, left, right)

    definition = definitions[position]
    parts = parts_of(definition, directory, ids)
    prove are_parts_of(parts, definition, definitions, order)
    glyph = Glyph {
      advance: advance_of(definition, parts, font),
      drawing: bitmap_of(definition),
      parts,
      left_class: left.members.get(position),
      right_class: right.members.get(position),
    }

    prove has_own_ink_of(glyph.drawing, definition)
    id = font.add_glyph(glyph) catch refusal { fail mistake_in(definition, refusal.message) }
    ids[position] = id
    assign_letters(edit font, definition.names, id)
  }

  proof letters_are_as_drawn(font, definitions, order)
  proof kerning_is_as_given(font, whole, directory, order, left, right)
  font
}

fn parts_of(definition: Definition, directory: Directory, ids: [GlyphId?]) -> List<Part> {
  claim if succeeds {
    result.size == definition.parts.size and every at, part in definition.parts {
      directory.positions.get(part.name) is some(used)
        and 0 <= used < ids.size
        and ids[used] == result[at].glyph
        and result[at].dx == part.dx
        and result[at].dy == part.dy
    }
  }

  definition.parts.map(part => {
    glyph = ids[directory.find(part.name, part.line)] else panic("parts are added first")
    Part { glyph, dx: part.dx, dy: part.dy }
  })
}

fn assign_letters(edit font: Font, names: [Name], id: GlyphId) {
  proved require id < font.glyphs.size
  claim font.height == old font.height and font.kerning == old font.kerning
  claim font.glyphs == old font.glyphs
  claim every c: Char {
    font.characters.get(c)
      == if names.has(:letter(c)) { some(id) } else { (old font).characters.get(c) }
  }

  for name in names {
    if name is :letter(character) { font.assign(character, id) }
  }
}

fn Directory.new(definitions: [Definition]) -> Directory {
  claim if succeeds { result.lists(definitions) }

  var positions = Map<Name, Int>()
  for position, definition in definitions {
    for name in definition.names {
      if positions.get(name) is some(first) {
        message = "`{name}` was already defined on line {definitions[first].line}"
        fail Mistake { line: definition.line, message }
      }

      positions[name] = position
    }
  }

  Directory { positions }
}

fn Directory.find(self, name: Name, line: Int) -> Int {
  @positions.get(name) else fail Mistake { line, message: "`{name}` isn't defined" }
}

// Orders the definitions so that each follows its parts, and rejects a loop, even an unused one.
fn parts_first(definitions: [Definition], directory: Directory) -> List<u32> {
  claim if succeeds { is_order_of(result, definitions) }

  uses = definitions.map(each => each.parts.map(part => directory.find(part.name, part.line)))
  graph.Graph.of_lists(uses).reverse_toposort() catch cycle {
    first = definitions[cycle.nodes[0]]
    steps = cycle.nodes.map(position => "{definitions[position].names[0]} -> ").join("")
    fail mistake_in(first, "is assembled from itself: {steps}{first.names[0]}")
  }
}

fn bitmap_of(definition: Definition) -> Bitmap {
  claim every p: Point { result.has_ink(p.x, p.y) == definition.has_ink(p.x, p.y) }
  claim result.is_cropped()

  match definition.ink {
    :drawn(drawing) => crop(drawing)
    :imported(pixels) => Bitmap.of_pixels(pixels.map(((x, y)) => (Int(x), Int(y))))
  }
}

fn crop(drawing: Drawing) -> Bitmap {
  claim every p: Point { result.has_ink(p.x, p.y) == drawing.has_ink(p.x, p.y) }
  claim result.is_cropped()

  (left, top) = drawing.offset else (0, 0)
  var pixels = List<(Int, Int)>()
  for y, row in drawing.rows {
    for x, pixel in row.bytes {
      invariant every p: Point {
        (any at in pixels { at.0 == p.x and at.1 == p.y })
          == ((p.y < top + y or (p.y == top + y and p.x < left + x)) and drawing.has_ink(p.x, p.y))
      }

      if pixel == '#' { pixels.push((left + x, top + y)) }
    }
  }

  Bitmap.of_pixels(pixels)
}

// With no `advance` line, the pen moves to the drawing's right edge, or else as the first part
// does.
fn advance_of(definition: Definition, parts: [Part], font: Font) -> u8 {
  claim if succeeds {
    if own_advance(definition) is some(own) {
      result == own
    } else {
      parts.size > 0 and font.glyphs.get(parts[0].glyph) is some(used) and result == used.advance
    }
  }

  if definition.advance is some(advance) { return advance }
  if definition.ink is :drawn(drawing) and drawing.rows.first() is some(row) {
    (left, _) = drawing.offset else (0, 0)

    // An accent that's drawn wholly to the left of its origin doesn't move the pen.
    return u8.of(max(left + row.size, 0))
      else fail mistake_in(definition, "is too wide for an advance of at most 255")
  }

  first = parts.first() else fail mistake_in(definition, "needs pixels, a `use` or an `advance`")
  font.glyphs[first.glyph].advance
}

fn Classes.new(side: Str, memberships: [Membership], directory: Directory) -> Classes {
  claim if succeeds { result.follow(memberships, directory) }

  var classes = Classes { side }
  for done, membership in memberships {
    invariant are_distinct(classes.named)
    invariant every _, number in classes.named { number < classes.named.size }
    invariant every at in 0..done {
      classes.include(memberships[at].class, memberships[at].letters, directory)
    }

    invariant classes.come_from(memberships, directory)

    line = membership.line
    class = classes.named.get(membership.class)
      else Class.of(classes.named.size)
      else fail Mistake { line, message: "a font can hold only {max_classes} {side} classes" }
    classes.named[membership.class] = class

    spec named = classes.named
    for added, letter in membership.letters {
      invariant identical(classes.named, named)
      invariant every at in 0..done {
        classes.include(memberships[at].class, memberships[at].letters, directory)
      }

      invariant classes.include(membership.class, membership.letters[..added], directory)
      invariant classes.come_from(memberships, directory)

      name = Name.letter(letter)
      position = directory.find(name, line)
      if classes.members.get(position) is some(other) and other != class {
        fail Mistake { line, message: "`{name}` is already in another {side} class" }
      }

      classes.members[position] = class
    }
  }

  classes
}

fn Classes.find(self, name: Str, line: Int) -> Class {
  @named.get(name) else fail Mistake { line, message: "there's no {@side} class `{name}`" }
}

fn kerning_table(kerns: [Kern], left: Classes, right: Classes) -> Kerning {
  claim if succeeds { is_table_of(result, kerns, left, right) }

  var rows = List.filled(left.named.size, List.filled(right.named.size, i8(0)))
  var lines = Map<(Class, Class), Int>()
  for done, kern in kerns {
    invariant has_kerns(rows, kerns[..done], left, right)
    invariant has_only_kerns(rows, kerns, left, right)
    invariant every earlier in kerns[..done] {
      left.named.get(earlier.left_class) is some(r)
        and right.named.get(earlier.right_class) is some(c)
        and lines.has((r, c))
    }

    row = left.find(kern.left_class, kern.line)
    column = right.find(kern.right_class, kern.line)
    if lines.get((row, column)) is some(first) {
      fail Mistake { line: kern.line, message: "this pair was already kerned on line {first}" }
    }

    lines[(row, column)] = kern.line
    rows[row][column] = kern.pixels
  }

  Kerning { column_count: u8(right.named.size), rows }
}

fn mistake_in(definition: Definition, problem: Str) -> Mistake {
  Mistake { line: definition.line, message: "`{definition.names[0]}` {problem}" }
}
