import ./beat { Beat }
import ./menu { Dish }
import ./sketch { sketch }
import ./stage

// How many pixels differ between two pictures.
fn change(from: Scene, to: Scene) -> Int {
  List.filled_by(stage.area, cell => from.grays[cell] != to.grays[cell]).count(differs => differs)
}

// The loop has to come back to its first frame, move, and not jump where it starts again.
fn expect_clean_loop(scene_at: fn(Beat) -> Scene) {
  scenes = List.filled_by(beat.length + 1, step => scene_at(Beat { step }))
  expect change(scenes[beat.length], scenes[0]) == 0

  steps = List.filled_by(beat.length, step => change(scenes[step], scenes[step + 1]))
  largest = steps[..beat.length - 1].max() else panic("a loop has frames")
  expect largest > 100
  expect steps[beat.length - 1] <= largest * 5 / 4
}

test "every result's loop closes" {
  dish = each(Dish.all)
  empty = Scene.painted((_, _) => 0)
  expect_clean_loop(now => empty.plus(on_plate(dishes.as_said(dish, now))))
}

fn is_clear_of_edges(cell: stage.Cell) -> Bool {
  0 < stage.column(cell) < stage.width - 1 and 0 < stage.row(cell) < stage.height - 1
}

test "no result is cut off by the frame as it misbehaves" {
  dish = each(Dish.all)
  for now in beat.all() {
    expect sketch(on_plate(dishes.as_said(dish, now))).all(dab => is_clear_of_edges(dab.cell))
  }
}
