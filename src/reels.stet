// Shoots each part of a dinner as a sheet of frames.
import random { Rng }
import ./beat
import ./dinner { Dinner }
import ./dishes/dishes
import ./film { Scene }
import ./place_setting { on_plate }
import ./sheet { Sheet }

// Returns the sheets in the order that they're played.
pub fn shoot(dinner: Dinner) -> List<Sheet> {
  var rng = random.stream(dinner.seed, 1)
  table = dinner.setting.scene()
  mischief = beat.all().map(now => table.plus(on_plate(dishes.as_said(dinner.dish, now))))
  [sheet_of("mischief", 8, mischief, edit rng)]
}

fn sheet_of(name: Str, columns: Int, scenes: [Scene], edit rng: Rng) -> Sheet {
  Sheet { name, columns, frames: scenes.map(scene => film.shoot(scene, edit rng)) }
}
