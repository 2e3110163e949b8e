// The terms and lemmas that the compiler's proofs use. In them, `order` has the position of each
// glyph's definition.
part of compile

spec fn Directory.lists(self, definitions: [Definition]) -> Bool {
  (every name: Name { @positions.get(name) == position_of(definitions, name) })
    and every position, definition in definitions {
      every name in definition.names { @positions.get(name) == position }
    }
}

spec fn are_compiled(glyphs: [Glyph], definitions: [Definition], order: [u32]) -> Bool {
  glyphs.size <= order.size and every id, glyph in glyphs {
    definitions.get(order[id]) is some(definition)
      and has_own_ink_of(glyph.drawing, definition)
      and are_parts_of(glyph.parts, definition, definitions, order)
      and (every part in glyph.parts { part.glyph < id })
      and has_advance_of(glyph, definition, glyphs)
  }
}

spec fn has_own_ink_of(drawing: Bitmap, definition: Definition) -> Bool {
  opaque

  every p: Point { drawing.has_ink(p.x, p.y) == definition.has_ink(p.x, p.y) }
}

spec fn are_parts_of(
  parts: [Part],
  definition: Definition,
  definitions: [Definition],
  order: [u32],
) -> Bool {
  opaque

  parts.size == definition.parts.size and every at, part in parts {
    part.glyph < order.size
      and position_of(definitions, definition.parts[at].name) == Int(order[part.glyph])
      and part.dx == definition.parts[at].dx
      and part.dy == definition.parts[at].dy
  }
}

spec fn has_advance_of(glyph: Glyph, definition: Definition, glyphs: [Glyph]) -> Bool {
  if own_advance(definition) is some(advance) {
    glyph.advance == advance
  } else {
    glyph.parts.size > 0
      and glyph.parts[0].glyph < glyphs.size
      and glyph.advance == glyphs[glyph.parts[0].glyph].advance
  }
}

proof fn glyph_bottoms_out(
  glyphs: [Glyph],
  definitions: [Definition],
  order: [u32],
  id: Int,
  depth: Int,
) {
  require are_compiled(glyphs, definitions, order), 0 <= id < glyphs.size, id < depth
  claim bottoms_out(definitions, order[id], depth)
  decreases id

  prove every at, part in definitions[order[id]].parts {
    position_of(definitions, part.name) is some(used) and bottoms_out(definitions, used, depth - 1)
  } by {
    glyph_bottoms_out(glyphs, definitions, order, glyphs[id].parts[at].glyph, depth - 1)
  }
}

proof fn advance_is_as_drawn(
  glyphs: [Glyph],
  definitions: [Definition],
  order: [u32],
  id: Int,
  depth: Int,
) {
  require are_compiled(glyphs, definitions, order), 0 <= id < glyphs.size, id < depth
  claim glyphs[id].advance == drawn_advance(definitions, order[id], depth)
  decreases id

  if glyphs[id].parts.first() is some(first) {
    advance_is_as_drawn(glyphs, definitions, order, first.glyph, depth - 1)
  }
}

proof fn ink_is_as_drawn(
  glyphs: [Glyph],
  definitions: [Definition],
  order: [u32],
  id: Int,
  x: Int,
  y: Int,
  depth: Int,
) {
  require are_compiled(glyphs, definitions, order), 0 <= id < glyphs.size, id < depth
  claim glyph_ink(glyphs, id, x, y) == drawn_ink(definitions, order[id], x, y, depth)
  decreases id

  definition = definitions[order[id]]
  prove every at, part in glyphs[id].parts {
    glyph_ink(glyphs, part.glyph, x - part.dx, y - part.dy) == drawn_ink(
      definitions,
      order[part.glyph],
      x - definition.parts[at].dx,
      y - definition.parts[at].dy,
      depth - 1,
    )
  } by {
    ink_is_as_drawn(glyphs, definitions, order, part.glyph, x - part.dx, y - part.dy, depth - 1)
  }
}

// The font's characters are the letters of the definitions that have glyphs so far.
spec fn are_assigned(font: Font, definitions: [Definition], order: [u32]) -> Bool {
  font.glyphs.size <= order.size
    and (every c, id in font.characters { position_of(definitions, :letter(c)) == Int(order[id]) })
    and every c: Char {
      every id in 0..font.glyphs.size {
        if position_of(definitions, :letter(c)) == Int(order[id]) { font.characters.has(c) }
      }
    }
}

spec fn is_order_of(order: [u32], definitions: [Definition]) -> Bool {
  order.size == definitions.size and every position in 0..definitions.size {
    any each in order { Int(each) == position }
  }
}

proof fn letters_are_as_drawn(font: Font, definitions: [Definition], order: [u32]) {
  require is_order_of(order, definitions), font.glyphs.size == order.size
  require are_compiled(font.glyphs, definitions, order), are_assigned(font, definitions, order)
  claim has_letters_of(font, definitions)
  claim has_no_loop(definitions)

  depth = definitions.size
  prove every id, position in order { bottoms_out(definitions, position, depth) } by {
    glyph_bottoms_out(font.glyphs, definitions, order, id, depth)
  }

  prove every id, position in order {
    font.glyphs[id].advance == drawn_advance(definitions, position, depth)
  } by {
    advance_is_as_drawn(font.glyphs, definitions, order, id, depth)
  }

  prove every id, position in order {
    every p: Point {
      glyph_ink(font.glyphs, id, p.x, p.y) == drawn_ink(definitions, position, p.x, p.y, depth)
    }
  } by {
    ink_is_as_drawn(font.glyphs, definitions, order, id, p.x, p.y, depth)
  }
}

// Each class has a number of its own, and each definition is in the class that the lines give it.
spec fn Classes.follow(self, lines: [Membership], directory: Directory) -> Bool {
  are_distinct(@named)
    and @come_from(lines, directory)
    and every line in lines { @include(line.class, line.letters, directory) }
}

spec fn Classes.include(self, class: Str, letters: [Char], directory: Directory) -> Bool {
  every letter in letters {
    directory.positions.get(:letter(letter)) is some(position)
      and @members.get(position) is some(number)
      and @named.get(class) == number
  }
}

spec fn Classes.come_from(self, lines: [Membership], directory: Directory) -> Bool {
  every position, number in @members {
    any line in lines {
      @named.get(line.class) == number
        and any letter in line.letters { directory.positions.get(:letter(letter)) == position }
    }
  }
}

proof fn members_are_as_given(
  classes: Classes,
  lines: [Membership],
  directory: Directory,
  definitions: [Definition],
  class: Str,
  position: u32,
) {
  require directory.lists(definitions), classes.follow(lines, directory)
  claim is_member(definitions, lines, class, position)
    == (classes.members.get(position) is some(number) and classes.named.get(class) == number)
}

spec fn are_distinct(named: Map<Text, Class>) -> Bool {
  every name, number in named {
    every other, other_number in named {
      if number == other_number { name == other }
    }
  }
}

spec fn is_table_of(kerning: Kerning, kerns: [Kern], left: Classes, right: Classes) -> Bool {
  has_kerns(kerning.rows, kerns, left, right) and has_only_kerns(kerning.rows, kerns, left, right)
}

spec fn has_kerns(rows: [List<i8>], kerns: [Kern], left: Classes, right: Classes) -> Bool {
  every kern in kerns {
    left.named.get(kern.left_class) is some(row)
      and right.named.get(kern.right_class) is some(column)
      and row < rows.size
      and column < rows[row].size
      and rows[row][column] == kern.pixels
  }
}

spec fn has_only_kerns(rows: [List<i8>], kerns: [Kern], left: Classes, right: Classes) -> Bool {
  every row in 0..rows.size {
    every column in 0..rows[row].size {
      rows[row][column] == 0 or any kern in kerns {
        left.named.get(kern.left_class) is some(r)
          and r == row
          and right.named.get(kern.right_class) is some(c)
          and c == column
      }
    }
  }
}

spec fn have_classes(glyphs: [Glyph], order: [u32], left: Classes, right: Classes) -> Bool {
  glyphs.size <= order.size and every id, glyph in glyphs {
    glyph.left_class == left.members.get(order[id])
      and glyph.right_class == right.members.get(order[id])
  }
}

proof fn kerning_is_as_given(
  font: Font,
  whole: Source,
  directory: Directory,
  order: [u32],
  left: Classes,
  right: Classes,
) {
  require are_assigned(font, whole.definitions, order),
    have_classes(font.glyphs, order, left, right)
  require directory.lists(whole.definitions)
  require left.follow(whole.left, directory), right.follow(whole.right, directory)
  require is_table_of(font.kerning, whole.kerns, left, right)
  claim has_kerning_of(font, whole)

  prove every a, first in font.characters {
    every b, second in font.characters {
      every kern in whole.kerns {
        applies_to(whole, kern, a, b)
          == (font.glyphs[first].left_class is some(row)
            and left.named.get(kern.left_class) == row
            and font.glyphs[second].right_class is some(column)
            and right.named.get(kern.right_class) == column)
      }
    }
  } by {
    members_are_as_given(
      left,
      whole.left,
      directory,
      whole.definitions,
      kern.left_class,
      order[first],
    )
    members_are_as_given(
      right,
      whole.right,
      directory,
      whole.definitions,
      kern.right_class,
      order[second],
    )
  }
}
