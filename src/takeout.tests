import ./reading
import ./shade { Shade }
import ./stage
import ./waiter { Dignity }

fn shown_in(frame: Frame) -> List<u8> { frame.grays.filter(gray => not frame.is_clear(gray)) }

test "the first three sheets fill their frames, and the rest are cut-outs in the food grays" {
  for index, sheet in pack(Dinner.new(each(0, 1, 12, 18, 29))) {
    for frame in sheet.frames {
      shown = shown_in(frame)
      expect (shown.size == stage.area) == (index < 3)
      if index >= 3 {
        expect shown.all(gray => gray is 21 | 67 | 111 | 159 | 205 | 247)
      }
    }
  }
}

test "the titles read as they should, and each frame of the dish has the charts' counts" {
  dish = each(Dish.all)
  sheets = pack(Dinner.new(u64(Int(dish)), dish))
  titles = sheets[Int(Sprite.titles)].frames
  expect titles[..3].map(frame => reading.card(frame.grays))
    == ["“{dish.ordered}, please.”", "“{dish.said}, very good.”", "“{dish.remark}”"]

  (before, after) = (reading.bill(titles[3].grays), reading.bill(titles[4].grays))
  expect before.title == dish.ordered and after.title == dish.said
  for frame in sheets[Int(Sprite.dish)].frames {
    shown = shown_in(frame)
    counts = Shade.all.map(shade => "{shown.count(gray => gray == shade.gray)}")
    expect before.items.map(item => item.amount) == counts
    expect after.items.map(item => item.amount) == counts
    expect before.total == "Pixels before {shown.size}"
  }
}

test "the diner is whole, whichever dish hides him" {
  one = pack(Dinner.new(11, :peas_and_carrots))[Int(Sprite.diner)]
  other = pack(Dinner.new(11, :wings_and_kale))[Int(Sprite.diner)]
  expect every index, frame in one.frames { frame.grays == other.frames[index].grays }
}

// The layers as a game would draw them, and the cells in which the top one is food in close-up.
fn stacked(sheets: [Sheet], stack: [Layer]) -> (Scene, List<Bool>) {
  var grays = List<u8?>.filled(stage.area, none), is_food = List.filled(stage.area, false)
  for (sprite, index) in stack {
    frame = sheets[Int(sprite)].frames[index]
    for cell, gray in frame.grays {
      if frame.is_clear(gray) { continue }
      grays[cell] = gray
      is_food[cell] = sprite is :unveiled | :dish | :result
    }
  }

  (Scene.painted((x, y) => grays[y * stage.width + x] else panic("no background shows")), is_food)
}

// Each stack is given the very flicker that the film had, so that not one pixel may differ.
test "the layers of every frame stack up to that frame of the film" {
  dish = each(Dish.all)
  dinner = Dinner.new(u64(200 + Int(dish)), dish, Dignity.all[Int(dish) % Dignity.all.size])
  (sheets, footage) = (pack(dinner), reels.shoot(dinner))
  var rng = dinner.meal_and_luck().1
  for reel in Reel.all {
    for index, wanted in reel.frames(footage) {
      (scene, is_food) = stacked(sheets, layers(reel, index))
      flickering = film.shoot(scene, edit rng)
      expect every cell, gray in wanted.grays {
        gray == if is_food[cell] { scene.grays[cell] } else { flickering.grays[cell] }
      }
    }
  }
}
