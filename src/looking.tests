// For the tests that look at scenes: how they differ, and whether they loop.
import ./beat { Beat }
import ./drawing { Drawing }
import ./film { Scene }
import ./stage

pub fn black() -> Scene { Scene.painted((_, _) => 0) }

pub fn on_black(art: Drawing) -> Scene { black().plus(art) }

pub fn cells_that_differ(one: Scene, other: Scene) -> List<Int> {
  List.filled_by(stage.area, cell => cell).filter(cell => one.grays[cell] != other.grays[cell])
}

// The loop has to come back to its first frame, move, and not jump where it starts again.
pub fn expect_clean_loop(scene_at: fn(Beat) -> Scene) {
  scenes = List.filled_by(beat.length + 1, step => scene_at(Beat { step }))
  expect cells_that_differ(scenes[beat.length], scenes[0]).size == 0

  steps =
    List.filled_by(beat.length, step => cells_that_differ(scenes[step], scenes[step + 1]).size)
  largest = steps[..beat.length - 1].max() else panic("a loop has frames")
  expect largest > 100
  expect steps[beat.length - 1] <= largest * 5 / 4
}
