// Packs a dinner as the layers of its film, so that a game can use each by itself.
import ./beat
import ./bill { bill }
import ./cards
import ./cover { unveiling }
import ./diner { plate_beside_him }
import ./dinner { Dinner }
import ./film { Frame }
import ./kitchen { Meal }
import ./reels
import ./running_order { Reel }
import ./shade { Shade }
import ./sheet { Sheet }
import ./transformation { transformation }
import ./waiter { dining_room }

// The sheets of a takeout, in the order that they're saved.
pub table Sprite | label: Str  | loops: Bool {
  room           | "room"      | true
  table          | "table"     | false
  titles         | "titles"    | false
  waiter         | "waiter"    | true
  cloche         | "cloche"    | false
  unveiled       | "unveiled"  | false
  dish           | "dish"      | false
  result         | "result"    | true
  diner          | "diner"     | false
  side_dish      | "side-dish" | true
}

const most_columns = 8

// Returns a sheet for each of `Sprite.all`.
pub fn pack(dinner: Dinner) -> List<Sheet> {
  // The kitchen wastes nothing: each frame of the dish has the result's count of each gray, and
  // nothing else.
  claim result.size == 10 and result[Int(Sprite.dish)].frames.size == 48
  claim every frame in result[Int(Sprite.dish)].frames {
    frame.has_only_shades() and every shade: Shade {
      frame.count(shade) == kitchen.as_said(dinner.dish, beat.first).count(shade)
    }
  }

  meal = dinner.meal()
  Sprite.all.map(sprite => {
    frames = frames_of(sprite, dinner, meal)
    Sheet { name: sprite.label, columns: min(frames.size, most_columns), frames }
  })
}

fn frames_of(sprite: Sprite, dinner: Dinner, meal: Meal) -> List<Frame> {
  claim if sprite == :dish {
    result.size == 48 and every frame in result {
      frame.has_only_shades()
        and every shade: Shade { frame.count(shade) == meal.ordered.count(shade) }
    }
  }

  (dish, dignity) = (dinner.dish, dinner.waiter.dignity)
  match sprite {
    :room => beat.all().map(now => film.still(dining_room(now)))
    :table => [film.still(dinner.setting.scene()), film.still(dinner.setting.wide_scene())]
    :titles => [
      film.still(cards.card(cards.diners_order(dish))),
      film.still(cards.card(cards.waiters_reply(dish))),
      film.still(cards.card(cards.last_word(dish))),
      film.still(bill(dish.ordered, "before", meal.ordered)),
      film.still(bill(dish.said, "after", meal.said)),
    ]
    :waiter => beat.all().map(now => film.cut_out(dinner.waiter.figure(now)))
    :cloche => List.filled_by(cover.length, frame => film.cut_out(cover.lifted(dignity, frame)))
    :unveiled => unveiling(dinner.setting.scene(), meal.ordered, dignity)
      .map(((_, seen)) => film.cut_out_food(seen))
    :dish => transformation(meal).map(food => film.cut_out_food(food))
    :result => beat.all().map(now => film.cut_out_food(kitchen.as_said(dish, now)))
    :diner => dinner.diner.acting().map(art => film.cut_out(art))
    :side_dish => beat.all().map(now => film.cut_out(plate_beside_him(dish, now)))
  }
}

// The sprites that make up a frame of a reel, from back to front, each with a frame of its own.
pub fn layers(reel: Reel, frame: Int) -> List<(Sprite, Int)> {
  match reel {
    :cards => [(:titles, frame / reels.frames_per_card)]
    :walk => [(:room, frame), (:waiter, frame)]
    :cover => [(:table, 0), (:cloche, frame), (:unveiled, frame)]
    :transformation => [(:table, 0), (:dish, frame)]
    :mischief => [(:table, 0), (:result, frame)]
    :double_take => [(:table, 1), (:diner, frame), (:side_dish, frame % beat.length)]
    :bill => bill_layers(frame)
  }
}

table bill_layers(frame: Int) -> List<(Sprite, Int)> {
  0    => [(:table, 0), (:dish, 0)]
  1    => [(:titles, 3)]
  2    => [(:table, 0), (:result, 0)]
  3    => [(:titles, 4)]
  else => panic("the bill has four frames")
}
