// Shoots each part of a dinner as a sheet of frames.
import random { Rng }
import ./beat { Beat }
import ./bill
import ./cards { Speech, frames_per_card }
import ./cover { unveiling }
import ./dinner { Dinner }
import ./film { Frame, Scene }
import ./kitchen { Meal }
import ./menu { Dish }
import ./running_order { Reel }
import ./serving { Serving }
import ./shade { Shade }
import ./sheet { Sheet }
import ./transformation { transformation }
import ./waiter { Dignity }

pub data Reels {
  cards: Sheet,
  walk: Sheet,
  cover: Sheet,
  transformation: Sheet,
  mischief: Sheet,
  double_take: Sheet,
  bill: Sheet,
}

pub fn Reels.sheets(self) -> List<Sheet> {
  [@cards, @walk, @cover, @transformation, @mischief, @double_take, @bill]
}

pub fn Reels.frames(self, reel: Reel) -> [Frame] {
  match reel {
    :cards => @cards.frames
    :walk => @walk.frames
    :cover => @cover.frames
    :transformation => @transformation.frames
    :mischief => @mischief.frames
    :double_take => @double_take.frames
    :bill => @bill.frames
  }
}

pub fn shoot(dinner: Dinner) -> Reels {
  // The kitchen wastes nothing: all through the transformation, each gray has as many pixels as it
  // has in the two dishes on the bill.
  claim result.transformation.frames.size == 48 and result.bill.frames.size == 4
  claim every frame in result.transformation.frames {
    every shade: Shade {
      frame.count(shade) == result.bill.frames[0].count(shade)
        and frame.count(shade) == result.bill.frames[2].count(shade)
    }
  }

  // The plate never moves: these close-ups are all of the one table.
  claim every frame in result.transformation.frames { frame.is_set_in(dinner.setting.scene()) }
  claim every frame in result.mischief.frames { frame.is_set_in(dinner.setting.scene()) }
  claim result.bill.frames[0].is_set_in(dinner.setting.scene())
  claim result.bill.frames[2].is_set_in(dinner.setting.scene())
  claim result.cover.frames.size == 16
  claim every index, frame in result.cover.frames {
    frame.is_set_in(dinner.setting.scene().plus(cover.lifted(dinner.waiter.dignity, index)))
  }

  // The result depends on the dish alone, and each loop has every beat, in order.
  claim result.bill.frames[2].serves(kitchen.as_said(dinner.dish, beat.first))
  claim result.mischief.frames.size == 16 and result.walk.frames.size == 16
  claim every step, frame in result.mischief.frames {
    frame.serves(kitchen.as_said(dinner.dish, Beat { step }))
  }

  claim every step, frame in result.walk.frames {
    frame.shows(dinner.waiter.walking(Beat { step }))
  }

  var (meal, rng) = dinner.meal_and_luck()
  table = dinner.setting.scene()
  mischief = beat.all().map(now => kitchen.as_said(dinner.dish, now))
  double_take = dinner.diner.double_take(dinner.dish, dinner.setting)
  Reels {
    cards: cards_sheet(dinner.dish, edit rng),
    walk: sheet_of("walk", 8, beat.all().map(now => dinner.waiter.walking(now)), edit rng),
    cover: cover_sheet(table, meal.ordered, dinner.waiter.dignity, edit rng),
    transformation: transformation_sheet(table, meal, edit rng),
    mischief: Sheet { name: "mischief", columns: 8, frames: close_ups(table, mischief, edit rng) },
    double_take: sheet_of("double-take", 8, double_take, edit rng),
    bill: bill_sheet(dinner.dish, table, meal, edit rng),
  }
}

fn cover_sheet(table: Scene, food: Serving, dignity: Dignity, edit rng: Rng) -> Sheet {
  claim result.frames.size == 16
  claim every index, frame in result.frames {
    frame.is_set_in(table.plus(cover.lifted(dignity, index)))
  }

  moments = unveiling(table, food, dignity)
  frames = moments.map(((scene, seen)) => film.shoot_food(scene, seen, edit rng))
  Sheet { name: "cover", columns: 8, frames }
}

fn transformation_sheet(table: Scene, meal: Meal, edit rng: Rng) -> Sheet {
  claim result.frames.size == 48
  claim every frame in result.frames {
    every shade: Shade { frame.count(shade) == meal.ordered.count(shade) }
  }

  claim every frame in result.frames { frame.is_set_in(table) }

  Sheet {
    name: "transformation",
    columns: 8,
    frames: close_ups(table, transformation(meal), edit rng),
  }
}

fn close_ups(table: Scene, servings: [Serving], edit rng: Rng) -> List<Frame> {
  claim result.size == servings.size
  claim every index, frame in result {
    every shade: Shade { frame.count(shade) == servings[index].count(shade) }
  }

  claim every index, frame in result { frame.serves(servings[index]) and frame.is_set_in(table) }

  servings.map(food => film.shoot_food(table, food, edit rng))
}

fn bill_sheet(dish: Dish, table: Scene, meal: Meal, edit rng: Rng) -> Sheet {
  claim result.frames.size == 4
  claim every shade: Shade {
    result.frames[0].count(shade) == meal.ordered.count(shade)
      and result.frames[2].count(shade) == meal.said.count(shade)
  }

  claim result.frames[0].is_set_in(table) and result.frames[2].is_set_in(table)
  claim result.frames[2].serves(meal.said)

  frames = bill.pages.map(page => match page {
    :picture(side) => film.shoot_food(table, side.food(meal), edit rng)
    :chart(side) => film.shoot(bill.chart(side, dish, meal), edit rng)
  })

  Sheet { name: "bill", columns: 2, frames }
}

fn cards_sheet(dish: Dish, edit rng: Rng) -> Sheet {
  scenes = Speech.all.flat_map(speech => List.filled(frames_per_card, cards.card(speech, dish)))
  sheet_of("cards", frames_per_card, scenes, edit rng)
}

fn sheet_of(name: Str, columns: Int, scenes: [Scene], edit rng: Rng) -> Sheet {
  claim result.frames.size == scenes.size
  claim every index, frame in result.frames { frame.shows(scenes[index]) }

  Sheet { name, columns, frames: scenes.map(scene => film.shoot(scene, edit rng)) }
}
