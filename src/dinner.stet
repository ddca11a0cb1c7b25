// One evening's order, with everything that the seed decides about it.
import random { Rng }
import ./diner { Diner, Hat }
import ./face { Face, Hair, Nose, Whiskers }
import ./kitchen { Garnish, Meal, Pile, Plating }
import ./menu { Dish }
import ./place_setting { Cloth, PlaceSetting, Rim }
import ./waiter { Dignity, Waiter }

pub data Dinner {
  seed: u64,
  dish: Dish,
  setting: PlaceSetting,
  plating: Plating,
  waiter: Waiter,
  diner: Diner,
}

// The seed chooses the dish and the dignity, unless they're named. It draws them either way, so
// that it decides the rest in the same way.
pub fn Dinner.new(seed: u64, order: Dish? = none, dignity: Dignity? = none) -> Dinner {
  var rng = random.new(seed)
  suggestion = pick(Dish.all, edit rng)
  var dinner = Dinner {
    seed,
    dish: order else suggestion,
    setting: PlaceSetting { cloth: pick(Cloth.all, edit rng), rim: pick(Rim.all, edit rng) },
    plating: Plating {
      is_mirrored: rng.chance(0.5),
      pile: pick(Pile.all, edit rng),
      garnish: pick(Garnish.all, edit rng),
      is_garnish_left: rng.chance(0.5),
    },
    waiter: Waiter {
      face: pick_face(edit rng),
      dignity: pick(Dignity.all, edit rng),
      is_stout: rng.chance(0.4),
    },
    diner: Diner {
      face: pick_face(edit rng),
      hat: pick(Hat.all, edit rng),
      has_monocle: rng.chance(0.4),
    },
  }

  if dignity is some(named) { dinner.waiter.dignity = named }
  dinner
}

// The food that's on the plate, whether the dinner is filmed or taken out.
pub fn Dinner.meal(self) -> Meal { @meal_and_luck().0 }

// A dinner's luck scatters its crumbs first. What's left of it then flickers the film.
pub fn Dinner.meal_and_luck(self) -> (Meal, Rng) {
  var luck = random.stream(@seed, 1)
  meal = kitchen.prepare(@dish, @plating, edit luck)
  (meal, luck)
}

fn pick_face(edit rng: Rng) -> Face {
  Face {
    hair: pick(Hair.all, edit rng),
    is_gray: rng.chance(0.3),
    whiskers: pick(Whiskers.all, edit rng),
    nose: pick(Nose.all, edit rng),
    is_jowly: rng.chance(0.4),
  }
}

fn pick<T: Copy>(choices: [T], edit rng: Rng) -> T { choices[rng.below(choices.size)] }

test "naming the dish changes nothing else" (seed: u64, dish: Dish) {
  expect Dinner.new(seed, dish) == Dinner { ..Dinner.new(seed), dish }
}

test "naming the dignity changes nothing else" (seed: u64, dish: Dish?, dignity: Dignity) {
  usual = Dinner.new(seed, dish)
  expect Dinner.new(seed, dish, dignity)
    == Dinner { ..usual, waiter: Waiter { ..usual.waiter, dignity } }
}

test "every dish gets ordered by some seed" {
  expect Set.of(List.filled_by(500, seed => Dinner.new(u64(seed)).dish)).size == Dish.all.size
}
