// Halfway through a transformation, the pixels form squads, grow legs and march across the plate.
import ./serving { Layout }
import ./stage

const ranks = 4
const files = 10
const squads = ranks * files
const file_spacing = 10
const stride = 2

// How many frames it takes to cross.
pub const steps = 12

// A pixel, measured from its squad's back foot. Pixels with a lower `tone` get the darker shades.
data Recruit { x: Int, y: Int, tone: Int }

const legs_apart = [(1, -2), (0, -1), (0, 0), (4, -2), (5, -1), (6, 0)]
const legs_together = [(2, -2), (2, -1), (2, 0), (4, -2), (4, -1), (3, -1)]

// Where a serving of `size` pixels stands at this step. Alternate ranks march in opposite
// directions.
pub fn formation(size: Int, step: Int) -> Layout {
  rank_spacing = (size / squads).isqrt() + 5
  var pixels = List<Recruit>()
  for number in 0..squads {
    (rank, file) = (number / files, number % files)
    facing = if rank % 2 == 0 { 1 } else { -1 }
    x = stage.width / 2
      + facing * ((2 * file - files + 1) * file_spacing / 2 + stride * step - steps - 3)
    y = 92 - (ranks - 1 - rank) * rank_spacing
    for pixel in squad((size + number) / squads, number, is_striding: (step + file) % 2 == 0) {
      pixels.push(Recruit { ..pixel, x: x + facing * pixel.x, y: y + pixel.y })
    }
  }

  pixels.sort_by(pixel => pixel.tone)
  pixels.map(pixel => stage.cell_at(pixel.x, pixel.y) else panic("the parade fits on the stage"))
}

// A square body on two legs, with any odd pixels as a hat. The legs, the eye and the edges take the
// ink, and the rest is shared out by squad, with the dark ones in front of the pale plate.
fn squad(size: Int, number: Int, is_striding: Bool) -> List<Recruit> {
  legs = if is_striding { legs_apart } else { legs_together }
  var pixels = legs.map(((x, y)) => Recruit { x, y, tone: 0 })
  body = size - legs.size
  side = body.isqrt()
  top = body / side - 1
  for index in 0..body {
    (x, up) = (index % side, index / side)
    is_eye = x == side - 3 and up == top - 2
    layer = if up == 0 or is_eye {
      1
    } else if x == side - 1 or up > top {
      2
    } else if x == 0 or up == top {
      3
    } else {
      4
    }

    tone = layer * squads - number
    pixels.push(Recruit { x, y: -3 - up - Int(not is_striding), tone })
  }

  pixels
}

test "every pixel has a place of its own in the parade" {
  size = each(1200, 1777, 2400, 3001)
  for step in 0..=steps {
    places = formation(size, step)
    expect places.size == size and Set.of(places).size == size
  }
}
