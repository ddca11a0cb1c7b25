// Shoots each part of a dinner as a sheet of frames.
import random { Rng }
import ./beat { Beat }
import ./bill
import ./cards { Speech, frames_per_card }
import ./cover { unveiling }
import ./dinner { Dinner }
import ./film { Frame, Scene }
import ./kitchen { Meal }
import ./menu { Dish }
import ./serving { Serving }
import ./shade { Shade }
import ./sheet { Sheet }
import ./transformation { transformation }
import ./waiter { Dignity }

// The sheets of an order, in the order that they're shot and saved. They flicker by one run of
// luck, so moving a row changes the pictures.
pub table Reel   | label: Str       | columns: Int {
  cards          | "cards"          | frames_per_card
  walk           | "walk"           | 8
  cover          | "cover"          | 8
  transformation | "transformation" | 8
  mischief       | "mischief"       | 8
  double_take    | "double-take"    | 8
  bill           | "bill"           | 2
}

// `sheets` is what `shoot` gave.
pub fn Reel.frames(self, sheets: [Sheet]) -> [Frame] { sheets[Int(self)].frames }

// Returns a sheet for each of `Reel.all`.
pub fn shoot(dinner: Dinner) -> List<Sheet> {
  claim result.size == 7

  spec walk = result[Int(Reel.walk)].frames
  spec lifting = result[Int(Reel.cover)].frames
  spec changing = result[Int(Reel.transformation)].frames
  spec mischief = result[Int(Reel.mischief)].frames
  spec pages = result[Int(Reel.bill)].frames

  // The kitchen wastes nothing: all through the transformation, each gray has as many pixels as it
  // has in the two dishes on the bill, which are its first page and its third.
  claim changing.size == 48 and pages.size == 4
  claim every frame in changing {
    every shade: Shade {
      frame.count(shade) == pages[0].count(shade) and frame.count(shade) == pages[2].count(shade)
    }
  }

  // The plate never moves: these close-ups are all of the one table.
  claim every frame in changing { frame.is_set_in(dinner.setting.scene()) }
  claim every frame in mischief { frame.is_set_in(dinner.setting.scene()) }
  claim pages[0].is_set_in(dinner.setting.scene())
  claim pages[2].is_set_in(dinner.setting.scene())
  claim lifting.size == 16
  claim every index, frame in lifting {
    frame.is_set_in(dinner.setting.scene().plus(cover.lifted(dinner.waiter.dignity, index)))
  }

  // The result depends on the dish alone, and each loop has every beat, in order.
  claim pages[2].serves(kitchen.as_said(dinner.dish, beat.first))
  claim mischief.size == 16 and walk.size == 16
  claim every step, frame in mischief { frame.serves(kitchen.as_said(dinner.dish, Beat { step })) }
  claim every step, frame in walk { frame.shows(dinner.waiter.walking(Beat { step })) }

  var (meal, rng) = dinner.meal_and_luck()
  table = dinner.setting.scene()
  Reel.all.map(reel => {
    frames = frames_of(reel, dinner, table, meal, edit rng)
    Sheet { name: reel.label, columns: reel.columns, frames }
  })
}

fn frames_of(reel: Reel, dinner: Dinner, table: Scene, meal: Meal, edit rng: Rng) -> List<Frame> {
  dish = dinner.dish
  match reel {
    :cards => cards_frames(dish, edit rng)
    :walk => shoot_each(beat.all().map(now => dinner.waiter.walking(now)), edit rng)
    :cover => cover_frames(table, meal.ordered, dinner.waiter.dignity, edit rng)
    :transformation => transformation_frames(table, meal, edit rng)
    :mischief => close_ups(table, beat.all().map(now => kitchen.as_said(dish, now)), edit rng)
    :double_take => shoot_each(dinner.diner.double_take(dish, dinner.setting), edit rng)
    :bill => bill_frames(dish, table, meal, edit rng)
  }
}

fn cards_frames(dish: Dish, edit rng: Rng) -> List<Frame> {
  scenes = Speech.all.flat_map(speech => List.filled(frames_per_card, cards.card(speech, dish)))
  shoot_each(scenes, edit rng)
}

fn cover_frames(table: Scene, food: Serving, dignity: Dignity, edit rng: Rng) -> List<Frame> {
  claim result.size == 16
  claim every index, frame in result { frame.is_set_in(table.plus(cover.lifted(dignity, index))) }

  unveiling(table, food, dignity).map(((scene, seen)) => film.shoot_food(scene, seen, edit rng))
}

fn transformation_frames(table: Scene, meal: Meal, edit rng: Rng) -> List<Frame> {
  claim result.size == 48
  claim every frame in result {
    every shade: Shade { frame.count(shade) == meal.ordered.count(shade) }
  }

  claim every frame in result { frame.is_set_in(table) }

  close_ups(table, transformation(meal), edit rng)
}

fn bill_frames(dish: Dish, table: Scene, meal: Meal, edit rng: Rng) -> List<Frame> {
  claim result.size == 4
  claim every shade: Shade {
    result[0].count(shade) == meal.ordered.count(shade)
      and result[2].count(shade) == meal.said.count(shade)
  }

  claim result[0].is_set_in(table) and result[2].is_set_in(table)
  claim result[2].serves(meal.said)

  bill.pages.map(page => match page {
    :picture(side) => film.shoot_food(table, side.food(meal), edit rng)
    :chart(side) => film.shoot(bill.chart(side, dish, meal), edit rng)
  })
}

fn close_ups(table: Scene, servings: [Serving], edit rng: Rng) -> List<Frame> {
  claim result.size == servings.size
  claim every index, frame in result {
    every shade: Shade { frame.count(shade) == servings[index].count(shade) }
  }

  claim every index, frame in result { frame.serves(servings[index]) and frame.is_set_in(table) }

  servings.map(food => film.shoot_food(table, food, edit rng))
}

fn shoot_each(scenes: [Scene], edit rng: Rng) -> List<Frame> {
  claim result.size == scenes.size
  claim every index, frame in result { frame.shows(scenes[index]) }

  scenes.map(scene => film.shoot(scene, edit rng))
}
