// Rectangles of pixels. As on a screen, x grows to the right and y grows downward.

// `right` and `bottom` are just outside the box.
pub data Area { left: Int = 0, top: Int = 0, right: Int = 0, bottom: Int = 0 }
  where left <= right and top <= bottom

// Any position at all, for claims about every pixel.
pub spec data Point { x: Int, y: Int }

pub fn Area.width(self) -> Int { @right - @left }
pub fn Area.height(self) -> Int { @bottom - @top }
pub fn Area.is_empty(self) -> Bool { @left == @right or @top == @bottom }

pub spec fn Area.has(self, x: Int, y: Int) -> Bool { @left <= x < @right and @top <= y < @bottom }

// Whether `inner` is inside this area once it's moved by (dx, dy). An empty one fits anywhere.
pub spec fn Area.holds(self, inner: Area, dx: Int, dy: Int) -> Bool {
  inner.left == inner.right
    or inner.top == inner.bottom
    or (@left <= inner.left + dx
      and inner.right + dx <= @right
      and @top <= inner.top + dy
      and inner.bottom + dy <= @bottom)
}

// The smallest area that holds this one, and `other` moved by (dx, dy).
pub fn Area.including(self, other: Area, dx: Int, dy: Int) -> Area {
  claim result.holds(self, 0, 0) and result.holds(other, dx, dy)

  if other.is_empty() { return self }
  moved = Area {
    left: other.left + dx,
    top: other.top + dy,
    right: other.right + dx,
    bottom: other.bottom + dy,
  }

  if @is_empty() { return moved }

  Area {
    left: min(@left, moved.left),
    top: min(@top, moved.top),
    right: max(@right, moved.right),
    bottom: max(@bottom, moved.bottom),
  }
}

// One bit for each pixel of an area: row by row, highest bit first, with no gaps between rows.
// Everything outside the area is dark.
pub type Bitmap { pub readonly area: Area, pub readonly bits: List<u8> }
  claim @bits.size == ((@area.right - @area.left) * (@area.bottom - @area.top) + 7) / 8

pub fn Bitmap.blank(area: Area) -> Bitmap {
  claim result.area == area
  claim every p: Point { not result.has_ink(p.x, p.y) }

  Bitmap { area, bits: List.filled((area.width() * area.height() + 7) / 8, u8(0)) }
}

pub fn Bitmap.of_bits(area: Area, bits: [u8]) -> Bitmap {
  proved require bits.size == ((area.right - area.left) * (area.bottom - area.top) + 7) / 8

  Bitmap { area, bits }
}

pub spec fn Bitmap.has_ink(self, x: Int, y: Int) -> Bool {
  opaque

  claim if result { @area.has(x, y) }

  @area.has(x, y) and has_bit(@bits, @area.position_of(x, y))
}

pub spec fn Bitmap.looks_like(self, other: Bitmap) -> Bool {
  @area == other.area and every p: Point { @has_ink(p.x, p.y) == other.has_ink(p.x, p.y) }
}

pub fn Bitmap.is_lit(self, x: Int, y: Int) -> Bool {
  claim result == @has_ink(x, y)

  if not (@area.left <= x < @area.right and @area.top <= y < @area.bottom) { return false }
  bit = @area.bit_number(x, y)
  @bits[bit / 8] & (u8(0x80) >> (bit % 8)) != 0
}

fn Bitmap.light(edit self, x: Int, y: Int) {
  require @area.left <= x < @area.right and @area.top <= y < @area.bottom
  claim never panics
  claim @area == old @area
  claim every p: Point {
    @has_ink(p.x, p.y) == ((old self).has_ink(p.x, p.y) or (p.x == x and p.y == y))
  } by {
    positions_differ(@area, x, y, p.x, p.y)  // No other pixel shares this one's bit.
  }

  set_bit(edit @bits, @area.bit_number(x, y))
}

// Adds the ink of `stamp`, moved by (dx, dy). It never erases any.
pub fn Bitmap.paint(edit self, stamp: Bitmap, dx: Int, dy: Int) {
  proved require @area.holds(stamp.area, dx, dy)
  claim never panics
  claim @area == old @area
  claim every p: Point {
    @has_ink(p.x, p.y) == ((old self).has_ink(p.x, p.y) or stamp.has_ink(p.x - dx, p.y - dy))
  }

  for y in stamp.area.top..stamp.area.bottom {
    for x in stamp.area.left..stamp.area.right {
      invariant every p: Point {
        @has_ink(p.x, p.y)
          == ((old self).has_ink(p.x, p.y)
            or ((p.y - dy < y or (p.y - dy == y and p.x - dx < x))
              and stamp.has_ink(p.x - dx, p.y - dy)))
      }

      if stamp.is_lit(x, y) { @light(x + dx, y + dy) }
    }
  }
}

// No row or column could be cut from an edge without losing ink.
pub spec fn Bitmap.is_cropped(self) -> Bool {
  @area == Area {}
    or ((any y in @area.top..@area.bottom { @has_ink(@area.left, y) })
      and (any y in @area.top..@area.bottom { @has_ink(@area.right - 1, y) })
      and (any x in @area.left..@area.right { @has_ink(x, @area.top) })
      and any x in @area.left..@area.right { @has_ink(x, @area.bottom - 1) })
}

// The smallest bitmap that has just these pixels lit.
pub fn Bitmap.of_pixels(pixels: [(Int, Int)]) -> Bitmap {
  claim every p: Point {
    result.has_ink(p.x, p.y) == any pixel in pixels { pixel.0 == p.x and pixel.1 == p.y }
  }

  claim result.is_cropped()

  var area = Area {}
  for done, (x, y) in pixels {
    invariant every at in 0..done { area.has(pixels[at].0, pixels[at].1) }
    invariant area == Area {}
      or (area.left < area.right
        and area.top < area.bottom
        and (any at in 0..done { pixels[at].0 == area.left })
        and (any at in 0..done { pixels[at].0 == area.right - 1 })
        and (any at in 0..done { pixels[at].1 == area.top })
        and any at in 0..done { pixels[at].1 == area.bottom - 1 })

    area = area.including(Area { right: 1, bottom: 1 }, x, y)
  }

  var bitmap = Bitmap.blank(area)
  for (x, y) in pixels {
    invariant bitmap.area == area

    bitmap.light(x, y)
  }

  prove every pixel in pixels { bitmap.has_ink(pixel.0, pixel.1) }
  bitmap
}

fn Area.bit_number(self, x: Int, y: Int) -> Int {
  claim result == @position_of(x, y)

  (y - @top) * @width() + (x - @left)
}

spec fn Area.position_of(self, x: Int, y: Int) -> Int {
  opaque

  claim if @has(x, y) { result >= 0 }

  (y - @top) * (@right - @left) + (x - @left)
}

proof fn positions_differ(area: Area, x: Int, y: Int, other_x: Int, other_y: Int) {
  claim if area.has(x, y) and area.has(other_x, other_y) and (x != other_x or y != other_y) {
    area.position_of(x, y) != area.position_of(other_x, other_y)
  }
}

// A position in a list of bits, for claims about all of them.
spec data Position { bit: Int }

spec fn has_bit(bits: [u8], bit: Int) -> Bool {
  bit >= 0 and bits.get(bit / 8) is some(byte) and byte & (u8(0x80) >> (bit % 8)) != 0
}

fn set_bit(edit bits: [u8], bit: Int) {
  require bit >= 0
  claim every p: Position {
    has_bit(bits, p.bit) == (has_bit(old bits, p.bit) or p.bit == bit)
  }

  bits[bit / 8] |= u8(0x80) >> (bit % 8)
}
