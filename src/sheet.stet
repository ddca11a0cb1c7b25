// Lays frames out on a grid, in reading order, and writes that as a PPM picture.
import ./film { Frame }
import ./stage

// A sheet has no blank cells, so a player needs only its size to count the frames.
pub data Sheet { name: Text, columns: Int, frames: List<Frame> }
  where columns >= 1 and frames.size % columns == 0

// The side of the square that each pixel becomes. At 8, the largest sheet is 113 MB.
pub type Scale = Int where 1 <= it <= 8

const magenta: [u8; 3] = [255, 0, 255]

// The red, green or blue at a point of the sheet, before it's enlarged.
spec fn Sheet.color_at(self, x: Int, y: Int, channel: Int) -> u8 {
  frame = @frames.get(y / 96 * @columns + x / 128) else return 0
  gray = frame.grays.get(y % 96 * 128 + x % 128) else 0
  if not frame.is_clear(gray) { gray } else if channel == 1 { 0 } else { 255 }
}

// A row of the sheet, with each point as `scale` pixels of three bytes.
spec fn Sheet.enlarged_row(self, y: Int, scale: Scale) -> [u8] {
  range_list(0, @columns * 128 * 3 * scale).map(byte => @color_at(byte / (3 * scale), y, byte % 3))
}

// The first `count` lines of the picture, in which each row comes `scale` times.
spec fn Sheet.first_lines(self, count: Int, scale: Scale) -> [u8] {
  range_list(0, count).flat_map(line => @enlarged_row(line / scale, scale))
}

pub fn Sheet.ppm(self, scale: Scale) -> List<u8> {
  // After the header, the file is the frames' own pixels, on a grid with no gaps.
  claim result == @header(scale).bytes + @first_lines(@frames.size / @columns * 96 * scale, scale)

  var picture = copy @header(scale).bytes
  for y in 0..@frames.size / @columns * stage.height {
    line = @line(y, scale)
    for copies in 0..scale {
      invariant picture == @header(scale).bytes + @first_lines(y * scale + copies, scale)

      prove (y * scale + copies) / scale == y
      picture.extend(line)
    }
  }

  picture
}

fn Sheet.header(self, scale: Scale) -> Text {
  "P6\n{@columns * stage.width * scale} {@frames.size / @columns * stage.height * scale}\n255\n"
}

fn Sheet.line(self, y: Size, scale: Scale) -> List<u8> {
  claim result == @enlarged_row(y, scale)

  var line = List<u8>()
  for column, frame in @frames[y / stage.height * @columns..][..@columns] {
    invariant every byte, held in line { held == @color_at(byte / (3 * scale), y, byte % 3) }

    for x, gray in frame.grays[y % stage.height * stage.width..][..stage.width] {
      invariant line.size == (column * 128 + x) * 3 * scale

      prove every byte in line.size..line.size + 3 * scale {
        byte / (3 * scale) == column * 128 + x
      }

      if frame.is_clear(gray) {
        for _ in 0..scale { line.extend(magenta) }
      } else {
        line.grow_by(3 * scale, gray)
      }
    }
  }

  line
}
