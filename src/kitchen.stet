// Makes the dish that was ordered out of the very pixels of what it will become.
//
// No two drawings have the same pixels by luck. So the result is drawn first, and the order is
// resized until it covers as many. Then it takes the result's shades, darkest to darkest.
import random { Rng }
import ./beat { Beat }
import ./dishes/dishes
import ./drawing { Drawing, disc, dots, group, line, oval, rod, stamped }
import ./menu { Dish }
import ./place_setting { on_plate }
import ./serving { Serving }
import ./shade { Shade }
import ./sketch { Dab, sketch }
import ./stage

pub type Garnish = bare | parsley | lemon | olive

pub table Pile | height: F64 {
  low          | 0.92
  level        | 1
  high         | 1.08
}

pub data Plating { is_mirrored: Bool, pile: Pile, garnish: Garnish, is_garnish_left: Bool }

pub data Meal { ordered: Serving, said: Serving }

pub fn prepare(dish: Dish, plating: Plating, edit rng: Rng) -> Meal {
  claim every shade: Shade { result.ordered.count(shade) == result.said.count(shade) }
  claim result.said == as_said(dish, beat.first)

  said = as_said(dish, beat.first)
  var dabs = portion(dishes.as_ordered(dish), plating, said.size())
  dabs.append(crumbs(dabs, said.size() - dabs.size, edit rng))
  dabs.sort_by(dab => (dab.shade.gray, dab.light))
  Meal { ordered: said.rearranged(dabs.map(dab => dab.cell)), said }
}

pub fn as_said(dish: Dish, now: Beat) -> Serving {
  Serving.of(sketch(on_plate(dishes.as_said(dish, now))))
}

// Returns the largest helping of `food` that takes at most `budget` pixels.
fn portion(food: Drawing, plating: Plating, budget: Int) -> List<Dab> {
  var fits = 0.0, too_large = 2.0
  for _ in 0..12 {
    middle = (fits + too_large) / 2
    if plated(food, plating, middle).size <= budget { fits = middle } else { too_large = middle }
  }

  plated(food, plating, fits)
}

fn plated(food: Drawing, plating: Plating, size: F64) -> List<Dab> {
  helping =
    food.scaled(size).stretched(if plating.is_mirrored { -1 } else { 1 }, plating.pile.height)

  garnish = plating.garnish.drawing().at(if plating.is_garnish_left { -24 } else { 24 }, 9)
  sketch(on_plate(group([helping, garnish])))
}

fn Garnish.drawing(self) -> Drawing {
  match self {
    :bare => Drawing {}
    :parsley =>
      group([line("0,0 8,2"), stamped(disc(0, 0, 1.4, :slate), "-4,-1 0,-2 -1,1").joined()])
    :lemon =>
      group([oval(0, 0, 6, 3, :pearl), line("-4,-1 4,1 0,0 0,-2 0,2 0,0 -4,1 4,-1", :pewter)])
    :olive => group([line("-6,2 7,-2"), oval(0, 0, 3, 2, :coal), dots("1,0", :pearl)])
  }
}

// The few pixels that the helping leaves over are scattered on the plate.
fn crumbs(helping: [Dab], count: Int, edit rng: Rng) -> List<Dab> {
  taken = Set.of(helping.map(dab => dab.cell))
  free = sketch(on_plate(oval(0, 4, 44, 9, :slate).flat())).filter(dab => not taken.has(dab.cell))
  rng.sample(free, count)
}
