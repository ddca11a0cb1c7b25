// Turns a drawing into pixels, and adds the outlines and the shading.
import ./drawing { Caption, Drawing, Point, Shape }
import ./lettering
import ./shade { Shade }
import ./stage { Cell }

// `light` ranks the pixels of one shade: it's highest toward the top left of each shape.
pub data Dab { cell: Cell, shade: Shade, light: Int }

// Returns the pixels that the drawing covers on the stage, in order of their cells.
pub fn sketch(art: Drawing) -> List<Dab> {
  var canvas = List<Dab?>.filled(stage.area, none)
  for mark in art.marks {
    match mark {
      :shape(shape) => paint(edit canvas, shape)
      :caption(caption) => write(edit canvas, caption)
    }
  }

  canvas.filter_map(dab => dab)
}

fn write(edit canvas: [Dab?], caption: Caption) {
  for (x, y) in lettering.pixels(caption) {
    cell = stage.cell_at(pixel(caption.middle.x) + x, pixel(caption.middle.y) + y) else continue
    canvas[cell] = Dab { cell, shade: caption.shade, light: 0 }
  }
}

fn paint(edit canvas: [Dab?], shape: Shape) {
  mask = Mask.of(shape)
  for y in mask.top..=mask.bottom {
    for x in mask.left..=mask.right {
      cell = stage.cell_at(x, y) else continue
      is_inked = shape.finish == :outlined or (shape.finish == :joined and canvas[cell] is none)
      if mask.has(x, y) {
        canvas[cell] = Dab { cell, shade: mask.shading(shape, x, y), light: mask.light(x, y) }
      } else if is_inked and mask.touches(x, y) {
        canvas[cell] = Dab { cell, shade: :ink, light: mask.light(x, y) }
      }
    }
  }
}

// The pixels that one shape covers, in a box that leaves room for its outline.
type Mask { left: Int, top: Int, right: Int, bottom: Int, covered: List<Bool> }

// Rounding error mustn't decide which way a half goes, or a full turn could move a pixel.
fn pixel(position: F64) -> Int {
  (position + 0.5001).floor().to_int() else panic("drawings have finite coordinates")
}

fn Mask.of(shape: Shape) -> Mask {
  margin = pixel((shape.width else 0) / 2) + 1
  (left, right) = span(shape.points.map(point => pixel(point.x)), margin)
  (top, bottom) = span(shape.points.map(point => pixel(point.y)), margin)
  covered = List.filled((right - left + 1) * (bottom - top + 1), false)
  var mask = Mask { left, top, right, bottom, covered }
  if shape.width is some(width) {
    mask.stroke(shape.points, width)
  } else {
    mask.fill(shape.points)
  }

  mask
}

fn span(positions: [Int], margin: Int) -> (Int, Int) {
  (some(low), some(high)) = (positions.min(), positions.max()) else panic("a shape has points")
  (low - margin, high + margin)
}

fn Mask.index(self, x: Int, y: Int) -> Int { (y - @top) * (@right - @left + 1) + x - @left }

fn Mask.add(edit self, x: Int, y: Int) { @covered[@index(x, y)] = true }

fn Mask.has(self, x: Int, y: Int) -> Bool {
  @left <= x <= @right and @top <= y <= @bottom and @covered[@index(x, y)]
}

fn Mask.touches(self, x: Int, y: Int) -> Bool {
  @has(x - 1, y) or @has(x + 1, y) or @has(x, y - 1) or @has(x, y + 1)
}

fn Mask.stroke(edit self, points: [Point], width: F64) {
  reach = pixel(width / 2)
  for index, to in points {
    for center in between(points[max(index - 1, 0)], to) {
      @add(pixel(center.x), pixel(center.y))
      if width <= 1 { continue }

      // An even width straddles two pixels, so the brush is nudged to take just one of a tie.
      for y in pixel(center.y) - reach..=pixel(center.y) + reach {
        for x in pixel(center.x) - reach..=pixel(center.x) + reach {
          if (F64(x) - center.x - 0.01).hypot(F64(y) - center.y - 0.01) <= width / 2 { @add(x, y) }
        }
      }
    }
  }
}

// Returns points along a straight line that are at most one pixel apart, including both ends.
fn between(from: Point, to: Point) -> List<Point> {
  steps = max(max((pixel(to.x) - pixel(from.x)).abs(), (pixel(to.y) - pixel(from.y)).abs()), 1)
  List.filled_by(steps + 1, step => {
    t = F64(step) / F64(steps)
    Point { x: from.x + (to.x - from.x) * t, y: from.y + (to.y - from.y) * t }
  })
}

// The edge is drawn as well as the inside, so that no shape is too thin to show.
fn Mask.fill(edit self, points: [Point]) {
  edge = points + points[..1]
  @stroke(edge, 1)
  for y in @top..=@bottom {
    level = F64(y) - 0.0001
    var crossings = List<Int>()
    for index in 1..edge.size {
      (from, to) = (edge[index - 1], edge[index])
      if (from.y < level) != (to.y < level) {
        crossings.push(pixel(from.x + (to.x - from.x) * (level - from.y) / (to.y - from.y)))
      }
    }

    crossings.sort()
    for pair in crossings.chunks(2) {
      for x in pair[0]..=pair[1] { @add(x, y) }
    }
  }
}

// The lamp is above and to the left. Very dark shapes catch a highlight, and others a shadow.
fn Mask.shading(self, shape: Shape, x: Int, y: Int) -> Shade {
  breadth = min(@right - @left, @bottom - @top) - 1
  if shape.finish == :flat or breadth < 4 or (shape.width is some(width) and width < 3) {
    return shape.shade
  }

  if shape.shade == :coal {
    return if @has(x - 1, y - 1) { :coal } else { :slate }
  }

  depth = if breadth >= 12 and shape.width is none { 2 } else { 1 }
  if @has(x + 1, y + depth) { shape.shade } else { shape.shade.darker() }
}

fn Mask.light(self, x: Int, y: Int) -> Int {
  across = 100 * (x - @left) / (@right - @left) - 38
  down = 100 * (y - @top) / (@bottom - @top) - 30
  -(across * across + down * down)
}
