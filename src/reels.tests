import ./reading

test "the cards read as the order, the waiter's muddle and his last word, a row for each" {
  dish = each(Dish.all)
  var rng = random.new(Int(dish))
  frames = cards_frames(dish, edit rng)
  speeches = ["“{dish.ordered}, please.”", "“{dish.said}, very good.”", "“{dish.remark}”"]
  expect Reel.cards.columns == 4
  expect frames.map(frame => reading.card(frame.grays))
    == speeches.flat_map(speech => List.filled(4, speech))
}

// Expects a chart to give the name of the picture beside it, and what a count of that gives.
fn expect_honest_bill(picture: Frame, chart: Frame, title: Str, stage_of_meal: Str) {
  printed = reading.bill(chart.grays)
  counts = Shade.all.map(shade => picture.grays.count(gray => gray == shade.gray))
  expect printed.title == title
  expect printed.items.map(item => item.name) == Shade.all.map(shade => "{shade.name}")
  expect printed.items.map(item => item.amount) == counts.map(count => "{count}")
  expect printed.total == "Pixels {stage_of_meal} {picture.grays.count(gray => gray % 2 == 1)}"
  expect_fair_bars(printed.items, counts)
}

// The largest count's bar is 42 pixels from end to end, and the others are to scale.
fn expect_fair_bars(items: [reading.Item], counts: [Int]) {
  largest = counts.max() else panic("there are shades")
  for index, item in items {
    expect (item.bar == 0) == (counts[index] == 0)
    if item.bar > 0 {
      expect (F64(item.bar - 1) - F64(42 * counts[index]) / F64(largest)).abs() < 1
    }

    // A very short bar is all edge.
    if item.bar > 2 {
      expect Shade.all.min_by(shade => (Int(shade.gray) - item.fill).abs()) == Shade.all[index]
    }
  }
}

test "each bill names the picture beside it, and charts what a count of it gives" {
  dish = each(Dish.all)
  dinner = Dinner.new(u64(Int(dish)), dish)
  var rng = random.new(1)
  frames = bill_frames(dish, dinner.setting.scene(), dinner.meal(), edit rng)
  expect_honest_bill(frames[0], frames[1], dish.ordered, "before")
  expect_honest_bill(frames[2], frames[3], dish.said, "after")
}

// The frame with its scenery blanked out.
fn food_in(frame: Frame) -> List<u8> { frame.grays.map(gray => gray * (gray % 2)) }

test "a transformation runs from the order to the loop, and never gains or loses a pixel" {
  dish = each(Dish.all)
  sheets = shoot(Dinner.new(u64(100 + Int(dish)), dish))
  foods = Reel.transformation.frames(sheets).map(frame => food_in(frame))
  expect foods.size == 48
  expect foods[0] == food_in(Reel.bill.frames(sheets)[0])
  expect foods[0] == food_in(Reel.cover.frames(sheets)[15])
  expect foods[47] == food_in(Reel.mischief.frames(sheets)[0])
  pixels = foods[0].sorted()
  for index in 1..foods.size {
    expect foods[index] != foods[index - 1]
    expect foods[index].sorted() == pixels
  }
}
