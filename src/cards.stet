// The title cards: white lettering on black, in an ornamental border.
import ./drawing { Drawing, curve, dots, group, line, polygon }
import ./film { Scene }
import ./lettering { centered, wrapped }
import ./menu { Dish }

const text_width = 96
const line_height = 12

// In the order that they're shown.
pub type Speech = order | reply | last_word

// A card is still, but it takes a few frames to flicker.
pub const frames_per_card = 4

// Where this speech starts on the cards' sheet.
pub fn Speech.first_frame(self) -> Int { Int(self) * frames_per_card }

pub fn Speech.at_frame(frame: Int) -> Speech { Speech.all[frame / frames_per_card] }

// The dish's name gets a line to itself, so that the swap is easy to see.
pub fn Speech.lines(self, dish: Dish) -> List<Text> {
  match self {
    :order => ["“{dish.ordered},", "please.”"]
    :reply => ["“{dish.said},", "very good.”"]
    :last_word => evenly_wrapped("“{dish.remark}”")
  }
}

// The lines are as even as they can be without taking another.
fn evenly_wrapped(text: Str) -> List<Text> {
  line_count = wrapped(text, text_width).size
  var width = text_width
  while width > 0 and wrapped(text, width - 1).size == line_count { width -= 1 }
  wrapped(text, width)
}

pub fn card(speech: Speech, dish: Dish) -> Scene {
  lines = speech.lines(dish)
  top = 2 - lines.size * line_height / 2
  var art: List<Drawing> = [border()]
  for index, text in lines {
    art.push(centered(text, :pearl).at(0, F64(top + index * line_height)))
  }

  Scene.painted((_, _) => 26).plus(group(art).at(64, 48))
}

fn border() -> Drawing {
  quarter = group([
    line("0,-42 48,-42 48,-38 54,-38 54,-32 58,-32 58,0", :pearl),
    line("14,-39 45,-39 45,-35 51,-35 51,-29 55,-29 55,0", :pewter),
    polygon("55,-44 57,-42 55,-40 53,-42", :pearl).flat(),
    curve("3,-32 8,-35 15,-32 21,-31 23,-34 20,-35", :silver),
    polygon("0,-38 2,-35 0,-32", :pearl).flat(),
    dots("28,-33 32,-33", :pewter),
  ]).with_mirror_image()

  group([quarter, quarter.stretched(1, -1)])
}

test "the waiter's card reads as the brief has it" {
  expect Speech.reply.lines(:peas_and_carrots) == ["“Keys and parrots,", "very good.”"]
}

test "every speech fits inside the border" {
  lines = each(Speech.all).lines(each(Dish.all))
  expect lines.size <= 4
  expect lines.all(text => lettering.width_of(text) <= text_width)
}

expect Speech.last_word.lines(:peas_and_carrots) == ["“They repeat", "on one, sir.”"]
