// Halfway through a transformation, the pixels form squads, grow legs and march across the plate.
//
// Silver and pearl would vanish into the china, so they make up the back rank, which is seen
// against the curtain. The darker shades march on the plate.
import ./serving { Layout }
import ./stage

const ranks = 3
const files = 10
const squads = ranks * files
const dark_squads = squads - files
const file_spacing = 10
const widest_body = file_spacing - 2
const stride = 2

// How many frames it takes to cross.
pub const steps = 12

// The shades are handed out in this order, darkest first.
type Part = leg | dark_eye | dark_edge | dark_middle | pale_edge | pale_middle | pale_eye

table Uniform | eye: Part | edge: Part | middle: Part {
  dark        | :pale_eye | :dark_edge | :dark_middle
  pale        | :dark_eye | :pale_edge | :pale_middle
}

// A pixel, measured from its squad's back foot. Within a part, a lower `tone` gets a darker shade.
data Recruit { x: Int, y: Int, part: Part, tone: Int }

const legs_apart = [(1, -2), (0, -1), (0, 0), (4, -2), (5, -1), (6, 0)]
const legs_together = [(2, -2), (2, -1), (2, 0), (4, -2), (4, -1), (3, -1)]

// Where a serving stands at this step, if `pale` of its `size` pixels are silver or pearl.
// Alternate ranks march in opposite directions.
pub fn formation(size: Int, pale: Int, step: Int) -> Layout {
  // A pale squad has dark legs and a dark eye, and a dark squad has a pale eye.
  in_back = pale + files * (legs_apart.size + 1) - dark_squads
  on_plate = size - in_back
  sizes = shares(in_back, files) + shares(on_plate, dark_squads)
  rows = rows_of_feet(on_plate / dark_squads)
  var pixels = List<Recruit>()
  for number in 0..squads {
    (rank, file) = (number / files, number % files)
    facing = if rank % 2 == 0 { 1 } else { -1 }
    x = stage.width / 2
      + facing * ((2 * file - files + 1) * file_spacing / 2 + stride * step - steps - 3)
    uniform: Uniform = if rank == 0 { :pale } else { :dark }
    for pixel in squad(sizes[number], uniform, is_striding: (step + file) % 2 == 0) {
      pixels.push(Recruit { ..pixel, x: x + facing * pixel.x, y: rows[rank] + pixel.y })
    }
  }

  pixels.sort_by(pixel => (Int(pixel.part), pixel.tone))
  pixels.map(pixel => stage.cell_at(pixel.x, pixel.y) else panic("the parade fits on the stage"))
}

// The back rank stands on the table's far edge, and the others in the middle of the plate, unless
// they're so tall that they need more room.
fn rows_of_feet(dark_squad_size: Int) -> [Int; ranks] {
  spacing = max(dark_squad_size / widest_body + 5, 13)
  front = min(74 + spacing, 92)
  [min(front - 2 * spacing, 56), front - spacing, front]
}

// Splits `total` as evenly as it can.
fn shares(total: Int, count: Size) -> List<Int> {
  List.filled_by(count, index => (total + index) / count)
}

// A body on two legs, with any odd pixels as a hat. It's square, unless it has to grow tall to stay
// in its file.
fn squad(size: Int, uniform: Uniform, is_striding: Bool) -> List<Recruit> {
  legs = if is_striding { legs_apart } else { legs_together }
  var pixels = legs.map(((x, y)) => Recruit { x, y, part: :leg, tone: 0 })
  body = size - legs.size
  side = min(body.isqrt(), widest_body)
  top = body / side - 1
  for index in 0..body {
    (x, up) = (index % side, index / side)
    is_eye = x == side - 3 and up == top - 2
    is_edge = up == 0 or x == 0 or x == side - 1 or index + side >= body
    part = if is_eye { uniform.eye } else if is_edge { uniform.edge } else { uniform.middle }
    pixels.push(Recruit { x, y: -3 - up - Int(not is_striding), part, tone: index })
  }

  pixels
}

test "every pixel has a place of its own in the parade" {
  size = each(1200, 1777, 2400, 3001)
  pale = size * each(10, 40, 70) / 100
  for step in 0..=steps {
    places = formation(size, pale, step)
    expect places.size == size and Set.of(places).size == size
  }
}
