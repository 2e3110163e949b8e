// Draws lines of text in a font.
import ./bitmap { Area, Bitmap, Point }
import ./font { Font, Glyph, GlyphId, LineHeight, is_within_reach, max_reach }
import ./meaning {
  can_draw, edges_of, frame_of, glyph_area, glyph_ink, letter_area, letter_ink, pen_at, text_ink,
}

// Up to this length, a picture's pixels can be counted in an Int. Such a text would take 4 TB.
pub const max_text_size = 1 << 40

// A font with each glyph's parts painted in. Doing that once for each glyph keeps the work small
// when parts share parts, where following every path could take exponential time.
pub type Renderer { pub readonly font: Font, shapes: List<Bitmap> }
  claim @shapes.size == @font.glyphs.size
  claim every id, shape in @shapes { is_shape_of(shape, @font, id) }

// The farthest that one character moves the pen: the largest advance and the largest kerning.
const max_step = 255 + 127

// `width` is how far the pen moved. The image covers that, the line's height and any overhang.
pub data Line { width: Int, image: Bitmap }

pub fn Renderer.new(take font: Font) -> Renderer {
  claim identical(result.font, old font)
  claim never panics
  claim terminates

  var shapes = List<Bitmap>()
  for id in 0..font.glyphs.size { shapes.push(assemble(font, id, shapes)) }

  Renderer { font, shapes }
}

spec fn is_shape_of(shape: Bitmap, font: Font, id: Int) -> Bool {
  shape.area == glyph_area(font, id)
    and font.bounds.get(id) is some(bounds)
    and bounds.holds(shape.area, 0, 0)
    and every p: Point {
      shape.has_ink(p.x, p.y) == glyph_ink(font.glyphs, id, p.x, p.y)
    }
}

fn assemble(font: Font, id: Int, earlier: [Bitmap]) -> Bitmap {
  proved require id == earlier.size and id < font.glyphs.size
  proved require every done, shape in earlier { is_shape_of(shape, font, done) }
  claim is_shape_of(result, font, id)

  glyph = font.glyphs[id]
  if glyph.parts.is_empty() { return glyph.drawing }

  var shape = Bitmap.blank(font.bounds[id])
  shape.paint(glyph.drawing, 0, 0)
  for done, part in glyph.parts {
    invariant every p: Point {
      shape.has_ink(p.x, p.y)
        == (glyph.drawing.has_ink(p.x, p.y) or any at in 0..done {
          glyph_ink(
            font.glyphs,
            glyph.parts[at].glyph,
            p.x - glyph.parts[at].dx,
            p.y - glyph.parts[at].dy,
          )
        })
    }

    shape.paint(earlier[part.glyph], part.dx, part.dy)
  }

  shape
}

// A character that the font lacks is drawn as a hollow box.
pub fn Renderer.draw(self, text: [Char]) -> Line {
  require text.size <= max_text_size
  claim never panics
  claim terminates
  claim if can_draw(@font, text) { result.width == pen_at(@font, text, text.size) }
  claim if can_draw(@font, text) {
    edges_of(result.image.area) == frame_of(@font, text, text.size)
  }

  claim if can_draw(@font, text) {
    every p: Point {
      result.image.has_ink(p.x, p.y) == text_ink(@font, text, p.x, p.y)
    }
  }

  box = hollow_box(@font.height)
  pens = pen_positions(@font, text, box.area.right + 1)
  width = pens[text.size]

  var area = Area { right: max(width, 1), bottom: @font.height }
  for index, character in text {
    invariant every at in 0..index { area.holds(@shape_for(text[at], box).area, pens[at], 0) }
    invariant area.left < area.right and area.top < area.bottom
    invariant if can_draw(@font, text) { edges_of(area) == frame_of(@font, text, index) }
    invariant -max_reach <= area.top and area.bottom <= max_reach + 1
    invariant -max_step * (text.size + 1) <= area.left and area.right <= max_step * (text.size + 1)

    prove @shape_for(character, box).area.is_empty()
      or is_within_reach(@shape_for(character, box).area)
    area = area.including(@shape_for(character, box).area, pens[index], 0)
  }

  prove (area.right - area.left) * (area.bottom - area.top) <= (area.right - area.left) * 255
  var image = Bitmap.blank(area)
  for index, character in text {
    invariant image.area == area
    invariant if can_draw(@font, text) {
      every p: Point {
        image.has_ink(p.x, p.y) == any at in 0..index {
          letter_ink(@font, text[at], p.x - pen_at(@font, text, at), p.y)
        }
      }
    }

    image.paint(@shape_for(character, box), pens[index], 0)
  }

  Line { width, image }
}

fn Renderer.shape_for(self, character: Char, missing: Bitmap) -> read Bitmap {
  if @font.characters.get(character) is some(id) { @shapes[id] } else { missing }
}

// Where the pen is for each character, and then where it ends.
fn pen_positions(font: Font, text: [Char], missing_advance: Int) -> List<Int> {
  proved require 0 <= missing_advance <= max_step
  claim result.size == text.size + 1
  claim every index, pen in result { -max_step * index <= pen <= max_step * index }
  claim if can_draw(font, text) {
    every index, pen in result { pen == pen_at(font, text, index) }
  }

  var pens: List<Int> = [0], pen = 0
  for index, character in text {
    invariant pens.size == index + 1 and pen == pens[index]
    invariant every at, each in pens { -max_step * at <= each <= max_step * at }
    invariant if can_draw(font, text) {
      every at, each in pens { each == pen_at(font, text, at) }
    }

    if font.glyph_for(character) is some(glyph) {
      pen += glyph.advance
      if text.get(index + 1) is some(next) and font.glyph_for(next) is some(next_glyph) {
        pen += font.kerning.between(glyph, next_glyph)
      }
    } else {
      pen += missing_advance
    }

    pens.push(pen)
  }

  pens
}

fn hollow_box(height: LineHeight) -> Bitmap {
  claim is_within_reach(result.area) and result.area.right >= 0
  claim never panics

  width = height / 2 + 1
  var pixels = List<(Int, Int)>()
  for x in 0..width { pixels.extend([(x, 0), (x, height - 1)]) }
  for y in 0..height { pixels.extend([(0, y), (width - 1, y)]) }
  prove every pixel in pixels { 0 <= pixel.0 <= max_reach and 0 <= pixel.1 <= max_reach }
  Bitmap.of_pixels(pixels)
}
