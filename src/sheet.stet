// Lays frames out on a grid, in reading order, and writes that as a PPM picture.
import ./film { Frame }
import ./key_color { KeyColor }
import ./stage

// A sheet has no blank cells, so a player needs only its size to count the frames.
pub data Sheet { name: Text, columns: Int, frames: List<Frame> }
  where columns >= 1 and frames.size % columns == 0

// The side of the square that each pixel becomes. At 8, the largest sheet is 113 MB.
pub type Scale = Int where 1 <= it <= 8

// The red, green or blue at a point of the sheet, before it's enlarged.
spec fn Sheet.color_at(self, x: Int, y: Int, channel: Int, key: KeyColor?) -> u8 {
  frame = @frames.get(y / 96 * @columns + x / 128) else return 0
  gray = frame.grays.get(y % 96 * 128 + x % 128) else 0
  if not frame.is_clear(gray) { return gray }
  color = key else return gray
  if channel == 0 { color.red } else if channel == 1 { color.green } else { color.blue }
}

// A row of the sheet, with each point as `scale` pixels of three bytes.
spec fn Sheet.enlarged_row(self, y: Int, scale: Scale, key: KeyColor?) -> [u8] {
  range_list(0, @columns * 128 * 3 * scale)
    .map(byte => @color_at(byte / (3 * scale), y, byte % 3, key))
}

// The first `count` lines of the picture, in which each row comes `scale` times.
spec fn Sheet.first_lines(self, count: Int, scale: Scale, key: KeyColor?) -> [u8] {
  range_list(0, count).flat_map(line => @enlarged_row(line / scale, scale, key))
}

// The key fills a cut-out's clear pixels. An order has no cut-outs, so it has no key.
pub fn Sheet.ppm(self, scale: Scale, key: KeyColor?) -> List<u8> {
  // After the header, the file is the frames' own pixels, on a grid with no gaps.
  claim result
    == @header(scale).bytes + @first_lines(@frames.size / @columns * 96 * scale, scale, key)

  var picture = copy @header(scale).bytes
  for y in 0..@frames.size / @columns * stage.height {
    line = @line(y, scale, key)
    for copies in 0..scale {
      invariant picture == @header(scale).bytes + @first_lines(y * scale + copies, scale, key)

      prove (y * scale + copies) / scale == y
      picture.extend(line)
    }
  }

  picture
}

fn Sheet.header(self, scale: Scale) -> Text {
  "P6\n{@columns * stage.width * scale} {@frames.size / @columns * stage.height * scale}\n255\n"
}

fn Sheet.line(self, y: Size, scale: Scale, key: KeyColor?) -> List<u8> {
  claim result == @enlarged_row(y, scale, key)

  var line = List<u8>()
  for column, frame in @frames[y / stage.height * @columns..][..@columns] {
    invariant every byte, held in line { held == @color_at(byte / (3 * scale), y, byte % 3, key) }

    for x, gray in frame.grays[y % stage.height * stage.width..][..stage.width] {
      invariant line.size == (column * 128 + x) * 3 * scale

      prove every byte in line.size..line.size + 3 * scale {
        byte / (3 * scale) == column * 128 + x
      }

      if frame.is_clear(gray) and key is some(color) {
        for _ in 0..scale { line.extend(color.rgb()) }
      } else {
        line.grow_by(3 * scale, gray)
      }
    }
  }

  line
}
