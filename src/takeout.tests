import ./menu { Dish }
import ./reading
import ./shade { Shade }
import ./stage

fn shown_in(frame: Frame) -> List<u8> { frame.grays.filter(gray => not frame.is_clear(gray)) }

test "the first three sheets fill their frames, and the rest are cut-outs in the food grays" {
  for index, sheet in pack(Dinner.new(each(0, 1, 12, 18, 29))) {
    for frame in sheet.frames {
      shown = shown_in(frame)
      expect (shown.size == stage.area) == (index < 3)
      if index >= 3 {
        expect shown.all(gray => gray is 21 | 67 | 111 | 159 | 205 | 247)
      }
    }
  }
}

test "the titles read as they should, and each frame of the dish has the charts' counts" {
  dish = each(Dish.all)
  sheets = pack(Dinner.new(u64(Int(dish)), dish))
  titles = sheets[Int(Sprite.titles)].frames
  expect titles[..3].map(frame => reading.card(frame.grays))
    == ["“{dish.ordered}, please.”", "“{dish.said}, very good.”", "“{dish.remark}”"]

  (before, after) = (reading.bill(titles[3].grays), reading.bill(titles[4].grays))
  expect before.title == dish.ordered and after.title == dish.said
  for frame in sheets[Int(Sprite.dish)].frames {
    shown = shown_in(frame)
    counts = Shade.all.map(shade => "{shown.count(gray => gray == shade.gray)}")
    expect before.items.map(item => item.amount) == counts
    expect after.items.map(item => item.amount) == counts
    expect before.total == "Pixels before {shown.size}"
  }
}

test "the diner is whole, whichever dish hides him" {
  one = pack(Dinner.new(11, :peas_and_carrots))[Int(Sprite.diner)]
  other = pack(Dinner.new(11, :wings_and_kale))[Int(Sprite.diner)]
  expect every index, frame in one.frames { frame.grays == other.frames[index].grays }
}
