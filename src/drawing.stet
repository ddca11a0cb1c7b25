// Line art that can be moved, turned and resized before it becomes pixels.
//
// A unit is one pixel, x runs right and y runs down. A path is written as "x,y x,y x,y".
import math { tau }
import ./shade { Shade }

pub data Point { x: F64, y: F64 }

pub type Finish =
  | outlined  // Shaded, with an ink line all around it.
  | joined    // Shaded, with no line where it meets what's already drawn.
  | flat      // One shade, with no line.

// A filled shape, or a stroke along its points if it has a width.
pub data Shape { points: List<Point>, width: F64?, shade: Shade, finish: Finish }

// Words go where their drawing takes them, but their letters are never warped. `scale` is how much
// the drawing has been resized, which decides the font.
pub data Caption { text: Text, middle: Point, shade: Shade, scale: F64 = 1 }

pub type Mark = shape(Shape) | caption(Caption)

// Later marks cover earlier ones.
pub data Drawing { marks: List<Mark> = [] }

fn filled(take points: List<Point>, shade: Shade) -> Drawing {
  Drawing { marks: [:shape(Shape { points, width: none, shade, finish: :outlined })] }
}

fn stroked(take points: List<Point>, width: F64, shade: Shade) -> Drawing {
  Drawing { marks: [:shape(Shape { points, width, shade, finish: :outlined })] }
}

fn parse_path(path: Str) -> List<Point> {
  path.words().map(pair => {
    (x, some(y)) = pair.cut(',') else panic("each point in a path has a comma")
    Point { x: coordinate(x), y: coordinate(y) }
  })
}

fn coordinate(text: Str) -> F64 { text.to_float() else panic("a path holds only numbers") }

// Returns a Catmull-Rom spline through the points.
fn smoothed(points: [Point], is_closed: Bool) -> List<Point> {
  last = points.size - 1
  var spline = List<Point>()
  for span in 0..(if is_closed { points.size } else { last }) {
    near = List.filled_by(4, i => {
      index = span + i - 1
      points[if is_closed { index.floor_mod(points.size) } else { index.clamp(0, last) }]
    })

    for step in 0..=6 {
      t = F64(step) / 6
      x = blend(near[0].x, near[1].x, near[2].x, near[3].x, t)
      y = blend(near[0].y, near[1].y, near[2].y, near[3].y, t)
      spline.push(Point { x, y })
    }
  }

  spline
}

fn blend(a: F64, b: F64, c: F64, d: F64, t: F64) -> F64 {
  b + t * (c - a + t * (2 * a - 5 * b + 4 * c - d + t * (3 * (b - c) + d - a))) / 2
}

pub fn polygon(path: Str, shade: Shade) -> Drawing { filled(parse_path(path), shade) }

// A rounded shape whose edge passes through the points.
pub fn blob(path: Str, shade: Shade) -> Drawing { filled(smoothed(parse_path(path), true), shade) }

fn ellipse(x: F64, y: F64, across: F64, down: F64) -> List<Point> {
  List.filled_by(32, i => {
    angle = tau * F64(i) / 32
    Point { x: x + across * angle.cos(), y: y + down * angle.sin() }
  })
}

pub fn oval(x: F64, y: F64, across: F64, down: F64, shade: Shade) -> Drawing {
  filled(ellipse(x, y, across, down), shade)
}

pub fn disc(x: F64, y: F64, radius: F64, shade: Shade) -> Drawing {
  oval(x, y, radius, radius, shade)
}

pub fn block(left: F64, top: F64, right: F64, bottom: F64, shade: Shade) -> Drawing {
  polygon("{left},{top} {right},{top} {right},{bottom} {left},{bottom}", shade)
}

// A thick stroke that's straight between its points.
pub fn rod(path: Str, width: F64, shade: Shade) -> Drawing {
  stroked(parse_path(path), width, shade)
}

// A thick stroke that curves through its points.
pub fn hose(path: Str, width: F64, shade: Shade) -> Drawing {
  stroked(smoothed(parse_path(path), false), width, shade)
}

pub fn line(path: Str, shade: Shade = :ink) -> Drawing { rod(path, 1, shade).flat() }

pub fn curve(path: Str, shade: Shade = :ink) -> Drawing { hose(path, 1, shade).flat() }

// One pixel at each point.
pub fn dots(path: Str, shade: Shade = :ink) -> Drawing { stamped(line("0,0", shade), path) }

pub fn ring(radius: F64, width: F64, shade: Shade) -> Drawing {
  var points = ellipse(0, 0, radius, radius)
  points.push(points[0])
  stroked(points, width, shade)
}

pub fn group(parts: [Drawing]) -> Drawing { Drawing { marks: parts.flat_map(part => part.marks) } }

// A copy of `part` at each point.
pub fn stamped(part: Drawing, path: Str) -> Drawing {
  group(parse_path(path).map(point => part.at(point.x, point.y)))
}

pub fn repeated(count: Size, part: fn(F64) -> Drawing) -> Drawing {
  group(List.filled_by(count, index => part(F64(index))))
}

pub fn Drawing.only_if(self, is_shown: Bool) -> Drawing {
  if is_shown { self } else { Drawing {} }
}

pub fn Drawing.flat(self) -> Drawing { @finished(:flat) }

pub fn Drawing.joined(self) -> Drawing { @finished(:joined) }

fn Drawing.finished(self, finish: Finish) -> Drawing {
  marks = @marks.map(mark => match mark {
    :shape(shape) => Mark.shape(Shape { ..shape, finish })
    :caption(_) => mark
  })

  Drawing { marks }
}

fn Drawing.warped(self, warp: fn(Point) -> Point) -> Drawing {
  marks = @marks.map(mark => match mark {
    :shape(shape) => Mark.shape(Shape { ..shape, points: shape.points.map(warp) })
    :caption(caption) => Mark.caption(Caption { ..caption, middle: warp(caption.middle) })
  })

  Drawing { marks }
}

// Moves by whole pixels, so that a moving sprite keeps its exact shape.
pub fn Drawing.at(self, x: F64, y: F64) -> Drawing {
  @warped(point => Point { x: point.x + x.round(), y: point.y + y.round() })
}

// Turns clockwise about the origin.
pub fn Drawing.turned(self, degrees: F64) -> Drawing {
  sin = degrees.to_radians().sin()
  cos = degrees.to_radians().cos()
  @warped(point => Point { x: point.x * cos - point.y * sin, y: point.x * sin + point.y * cos })
}

// Strokes keep their width.
pub fn Drawing.stretched(self, across: F64, down: F64) -> Drawing {
  @warped(point => Point { x: point.x * across, y: point.y * down })
}

pub fn Drawing.mirrored(self) -> Drawing { @stretched(-1, 1) }

pub fn Drawing.with_mirror_image(self) -> Drawing { group([self, @mirrored()]) }

// Thick strokes are resized too, but a one-pixel line stays one pixel wide.
pub fn Drawing.scaled(self, factor: F64) -> Drawing {
  var resized = @stretched(factor, factor)
  for edit mark in resized.marks {
    match edit mark {
      :shape(shape) => if shape.width is some(width) and width > 1 { shape.width = width * factor }
      :caption(caption) => caption.scale *= factor
    }
  }

  resized
}
