// Lays frames out on a grid, in reading order, and writes that as a PPM picture.
import ./film { Frame }
import ./stage

// A sheet has no blank cells, so a player needs only its size to count the frames.
pub data Sheet { name: Text, columns: Int, frames: List<Frame> }
  where columns >= 1 and frames.size % columns == 0

// The side of the square that each pixel becomes. At 8, the largest sheet is 113 MB.
pub type Scale = Int where 1 <= it <= 8

pub fn Sheet.ppm(self, scale: Scale) -> List<u8> {
  width = @columns * stage.width * scale
  height = @frames.size / @columns * stage.height * scale
  var picture = copy "P6\n{width} {height}\n255\n".bytes
  for strip in @frames.chunks(@columns) {
    for y in 0..stage.height {
      var line = List<u8>()
      for frame in strip {
        for gray in frame.grays[y * stage.width..][..stage.width] { line.grow_by(3 * scale, gray) }
      }

      for _ in 0..scale { picture.extend(line) }
    }
  }

  picture
}
