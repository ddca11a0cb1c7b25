// The title cards: white lettering on black, in an ornamental border.
import ./drawing { Drawing, curve, dots, group, line, polygon }
import ./film { Scene }
import ./lettering { centered, wrapped }
import ./menu { Dish }

const text_width = 96
const line_height = 12

// The dish's name gets a line to itself, so that the swap is easy to see.
pub fn diners_order(dish: Dish) -> List<Text> { ["“{dish.ordered},", "please.”"] }

pub fn waiters_reply(dish: Dish) -> List<Text> { ["“{dish.said},", "very good.”"] }

// The lines are as even as they can be without taking another.
pub fn last_word(dish: Dish) -> List<Text> {
  speech = "“{dish.remark}”"
  line_count = wrapped(speech, text_width).size
  var width = text_width
  while width > 0 and wrapped(speech, width - 1).size == line_count { width -= 1 }
  wrapped(speech, width)
}

pub fn card(lines: [Text]) -> Scene {
  top = 2 - lines.size * line_height / 2
  var art: List<Drawing> = [border()]
  for index, text in lines {
    art.push(centered(text, :pearl).at(0, F64(top + index * line_height)))
  }

  Scene.painted((_, _) => 26).plus(group(art).at(64, 48))
}

fn border() -> Drawing {
  quarter = group([
    line("0,-42 48,-42 48,-38 54,-38 54,-32 58,-32 58,0", :pearl),
    line("14,-39 45,-39 45,-35 51,-35 51,-29 55,-29 55,0", :pewter),
    polygon("55,-44 57,-42 55,-40 53,-42", :pearl).flat(),
    curve("3,-32 8,-35 15,-32 21,-31 23,-34 20,-35", :silver),
    polygon("0,-38 2,-35 0,-32", :pearl).flat(),
    dots("28,-33 32,-33", :pewter),
  ]).with_mirror_image()

  group([quarter, quarter.stretched(1, -1)])
}

test "the waiter's card reads as the brief has it" {
  expect waiters_reply(:peas_and_carrots) == ["“Keys and parrots,", "very good.”"]
}

test "every speech fits inside the border" {
  dish = each(Dish.all)
  for speech in [diners_order(dish), waiters_reply(dish), last_word(dish)] {
    expect speech.size <= 4
    expect speech.all(text => lettering.width_of(text) <= text_width)
  }
}

expect last_word(:peas_and_carrots) == ["“They repeat", "on one, sir.”"]
