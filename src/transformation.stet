// The dish trembles, falls in, marches across the plate, and falls out as what the waiter said.
import math { pi }
import ./kitchen { Meal }
import ./parade
import ./serving { Layout, Serving }
import ./shade { Shade }
import ./stage { Cell }

// How far the top of the dish leans in each of the first frames.
const shudders = [0, 1, 0, -1, 1, -2, 2, -3]
const fall_in_frames = 12
const fall_out_frames = 16

pub fn transformation(meal: Meal) -> List<Serving> {
  claim result.size == 48
  claim every food in result {
    every shade: Shade { food.count(shade) == meal.ordered.count(shade) }
  }

  choreography(meal).map(places => meal.ordered.rearranged(places))
}

fn choreography(meal: Meal) -> List<Layout> {
  start = meal.ordered.layout()
  pale = meal.ordered.count(:silver) + meal.ordered.count(:pearl)
  march = List.filled_by(parade.steps + 1, step => parade.formation(start.size, pale, step))
  trembling(start)
    + crossing(meal.ordered, start, march[0], fall_in_frames)
    + march[1..]
    + crossing(meal.ordered, march[parade.steps], meal.said.layout(), fall_out_frames)
}

// Whole rows slide, the higher the farther, so the dish wobbles like a jelly and stays in one
// piece.
pub fn trembling(places: [Cell]) -> List<Layout> {
  shudders.map(lean => places.map(cell => {
    y = stage.row(cell)
    stage.cell_at(stage.column(cell) + lean * (110 - y) / 40, y) else panic("a dish has elbow room")
  }))
}

// Returns the frames after `from`, of which the last is `to`. The pixels set off in a wave.
fn crossing(food: Serving, from: [Cell], to: [Cell], frames: Int) -> List<Layout> {
  (starts, goals) = (in_strips(food, from), in_strips(food, to))
  columns = goals.map(cell => stage.column(cell))
  (some(left), some(right)) = (columns.min(), columns.max()) else panic("a dish has pixels")
  List.filled_by(frames, frame => {
    List.filled_by(from.size, index => {
      delay = F64(columns[index] - left) / F64(right - left)
      progress = (2 * F64(frame + 1) / F64(frames) - delay).clamp(0, 1)
      along_hop(starts[index], goals[index], progress)
    })
  })
}

fn along_hop(from: Cell, to: Cell, progress: F64) -> Cell {
  x = F64(stage.column(from)) + progress * F64(stage.column(to) - stage.column(from))
  y = F64(stage.row(from)) + progress * F64(stage.row(to) - stage.row(from))
  lift = 5 * (pi * progress).sin()

  // A pixel that would hop out of the top of the frame slides along it instead.
  row = (y - lift).round().to_int_clamped(0, stage.height - 1)
  column = x.round().to_int(0, stage.width - 1) else panic("a hop stays between its two ends")
  row * stage.width + column
}

// Reorders each shade's places into upright strips, from left to right and top to bottom. Pairing
// off two layouts in that order keeps the walks short and neighbors together.
fn in_strips(food: Serving, places: [Cell]) -> Layout {
  var ordered = Layout()
  for shade in Shade.all {
    count = food.count(shade)
    across = places[ordered.size..][..count].sorted_by(cell => stage.column(cell))
    for strip in across.chunks(count.isqrt() + 1) { ordered.extend(strip.sorted()) }
  }

  ordered
}
