// The close-up of the table: a wall, a cloth and an empty plate.
import math { tau }
import ./drawing { Drawing, group, oval, repeated, dots, disc }
import ./film { Scene }
import ./stage

pub type Cloth = plain | checked | striped
pub type Rim = plain | banded | beaded
pub data PlaceSetting { cloth: Cloth, rim: Rim }

const table_edge = 55

// Moves art whose origin is the middle of the plate onto the stage.
pub fn on_plate(art: Drawing) -> Drawing { art.at(64, 75) }

pub fn PlaceSetting.scene(self) -> Scene {
  Scene
    .painted((x, y) => if y < table_edge { wall(x, y) } else { @cloth.gray_at(x, y) })
    .plus(on_plate(plate(@rim)))
}

// The camera pulls back to show the diner, and the table sinks in the frame.
pub fn PlaceSetting.wide_scene(self) -> Scene {
  drop = 24
  Scene.painted((x, y) => if y - drop < table_edge {
    wall(x, y)
  } else {
    @cloth.gray_at(x, y - drop)
  })
}

// A pool of light on a curtain, in a gray that both pale and dark dishes stand out against.
fn wall(x: Int, y: Int) -> u8 {
  distance = ((x - 64).pow(2) + 2 * (y - 44).pow(2)).isqrt() + (x + y) % 2 * 3
  if distance < 56 { 136 } else if x % 8 < 2 { 92 } else { 112 }
}

fn Cloth.gray_at(self, x: Int, y: Int) -> u8 {
  if y == table_edge { return 84 }

  // The pattern widens toward the camera.
  is_dark_column = ((x - stage.width / 2) * 8).floor_div(y) % 2 == 0
  is_dark_row = 1500 / y % 4 < 2
  match self {
    :plain => 168
    :checked => u8(186 - 22 * Int(is_dark_column) - 22 * Int(is_dark_row))
    :striped => if is_dark_column { 152 } else { 178 }
  }
}

fn plate(rim: Rim) -> Drawing {
  pattern = match rim {
    :plain => Drawing {}
    :banded => group([oval(0, 0, 55, 14, :pewter), oval(0, 0, 53, 13, :pearl)])
    :beaded => repeated(36, i => {
      disc(0, 0, 0.6, :pewter).at(54 * (tau * i / 36).cos(), 13.5 * (tau * i / 36).sin())
    })
  }

  group([
    oval(1, 3, 58, 16, :slate).flat(),
    oval(0, 0, 58, 16, :pearl),
    group([pattern, oval(0, 0, 48, 11, :pewter), oval(0, 1, 48, 10, :silver)]).flat(),
  ])
}
