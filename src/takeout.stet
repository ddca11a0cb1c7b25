// Packs a dinner as the layers of its film, so that a game can use each by itself.
import ./beat
import ./bill { Side }
import ./cards { Speech }
import ./cover { unveiling }
import ./diner { plate_beside_him }
import ./dinner { Dinner }
import ./film { Frame, Scene }
import ./kitchen { Meal }
import ./menu { Dish }
import ./place_setting { PlaceSetting }
import ./reels { Reel }
import ./shade { Shade }
import ./sheet { Sheet }
import ./transformation { transformation }
import ./waiter { dining_room }

// The sheets of a takeout, in the order that they're saved.
pub table Sprite | label: Str  | loops: Bool {
  room           | "room"      | true
  table          | "table"     | false
  titles         | "titles"    | false
  waiter         | "waiter"    | true
  cloche         | "cloche"    | false
  unveiled       | "unveiled"  | false
  dish           | "dish"      | false
  result         | "result"    | true
  diner          | "diner"     | false
  side_dish      | "side-dish" | true
}

const most_columns = 8

// The frames of the table's sheet.
type View = close_up | wide_shot

// The frames of the titles' sheet.
type Title = card(Speech) | chart(Side)

const titles: List<Title> =
  Speech.all.map(speech => Title.card(speech)) + Side.all.map(side => Title.chart(side))

// Returns a sheet for each of `Sprite.all`.
pub fn pack(dinner: Dinner) -> List<Sheet> {
  // The kitchen wastes nothing: each frame of the dish has the result's count of each gray, and
  // nothing else.
  claim result.size == 10 and result[Int(Sprite.dish)].frames.size == 48
  claim every frame in result[Int(Sprite.dish)].frames {
    frame.has_only_shades() and every shade: Shade {
      frame.count(shade) == kitchen.as_said(dinner.dish, beat.first).count(shade)
    }
  }

  meal = dinner.meal()
  Sprite.all.map(sprite => {
    frames = frames_of(sprite, dinner, meal)
    Sheet { name: sprite.label, columns: min(frames.size, most_columns), frames }
  })
}

fn frames_of(sprite: Sprite, dinner: Dinner, meal: Meal) -> List<Frame> {
  claim if sprite == :dish {
    result.size == 48 and every frame in result {
      frame.has_only_shades()
        and every shade: Shade { frame.count(shade) == meal.ordered.count(shade) }
    }
  }

  (dish, dignity) = (dinner.dish, dinner.waiter.dignity)
  match sprite {
    :room => beat.all().map(now => film.still(dining_room(now)))
    :table => View.all.map(view => film.still(view.scene(dinner.setting)))
    :titles => titles.map(title => film.still(title.scene(dish, meal)))
    :waiter => beat.all().map(now => film.cut_out(dinner.waiter.figure(now)))
    :cloche => List.filled_by(cover.length, frame => film.cut_out(cover.lifted(dignity, frame)))
    :unveiled => unveiling(dinner.setting.scene(), meal.ordered, dignity)
      .map(((_, seen)) => film.cut_out_food(seen))
    :dish => transformation(meal).map(food => film.cut_out_food(food))
    :result => beat.all().map(now => film.cut_out_food(kitchen.as_said(dish, now)))
    :diner => dinner.diner.acting().map(art => film.cut_out(art))
    :side_dish => beat.all().map(now => film.cut_out(plate_beside_him(dish, now)))
  }
}

fn View.scene(self, setting: PlaceSetting) -> Scene {
  match self {
    :close_up => setting.scene()
    :wide_shot => setting.wide_scene()
  }
}

fn Title.scene(self, dish: Dish, meal: Meal) -> Scene {
  match self {
    :card(speech) => cards.card(speech, dish)
    :chart(side) => bill.chart(side, dish, meal)
  }
}

// A sprite, and one of its frames.
pub type Layer = (Sprite, Int)

// The layers that make up a frame of a reel, from back to front.
pub fn layers(reel: Reel, frame: Int) -> List<Layer> {
  close_up = View.close_up.layer()
  match reel {
    :cards => [Title.card(Speech.at_frame(frame)).layer()]
    :walk => [(:room, frame), (:waiter, frame)]
    :cover => [close_up, (:cloche, frame), (:unveiled, frame)]
    :transformation => [close_up, (:dish, frame)]
    :mischief => [close_up, (:result, frame)]
    :double_take => [View.wide_shot.layer(), (:diner, frame), (:side_dish, frame % beat.length)]
    :bill => match bill.pages[frame] {
      // Each dish is pictured as it is in the first frame of its sprite.
      :picture(:before) => [close_up, (:dish, 0)]
      :picture(:after) => [close_up, (:result, 0)]
      :chart(side) => [Title.chart(side).layer()]
    }
  }
}

fn View.layer(self) -> Layer { (:table, Int(self)) }

fn Title.layer(self) -> Layer {
  (:titles, titles.find(self) else panic("every title is listed"))
}
