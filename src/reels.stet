// Shoots each part of a dinner as a sheet of frames.
import random { Rng }
import ./beat
import ./cards
import ./dinner { Dinner }
import ./dishes/dishes
import ./film { Scene }
import ./place_setting { on_plate }
import ./sheet { Sheet }

pub fn shoot(dinner: Dinner) -> List<Sheet> {
  var rng = random.stream(dinner.seed, 1)
  table = dinner.setting.scene()
  mischief = beat.all().map(now => table.plus(on_plate(dishes.as_said(dinner.dish, now))))
  [
    sheet_of("cards", frames_per_card, title_cards(dinner), edit rng),
    sheet_of("mischief", 8, mischief, edit rng),
  ]
}

// A card is still, but it takes a few frames to flicker.
const frames_per_card = 4

fn title_cards(dinner: Dinner) -> List<Scene> {
  dish = dinner.dish
  speeches = [cards.diners_order(dish), cards.waiters_reply(dish), cards.last_word(dish)]
  speeches.flat_map(speech => List.filled(frames_per_card, cards.card(speech)))
}

fn sheet_of(name: Str, columns: Int, scenes: [Scene], edit rng: Rng) -> Sheet {
  Sheet { name, columns, frames: scenes.map(scene => film.shoot(scene, edit rng)) }
}
