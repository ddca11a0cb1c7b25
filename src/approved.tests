// Fingerprints of the pictures that were judged by eye, so that none can change unnoticed.
//
// If one of these tests fails, order that dish or seed and look at the sheets. Copy the new
// fingerprint from the failure only if you meant the change and can still tell what everything is.
import crc
import server/scenarios { run_command }
import ./beat
import ./diner { Hat }
import ./dinner { Dinner }
import ./face { Hair, Nose, Whiskers }
import ./kitchen { Garnish, Pile }
import ./main { with_tool }
import ./menu { Dish }
import ./place_setting { Cloth, Rim }
import ./reels
import ./saved { Saver }
import ./serving { Serving }
import ./waiter { Dignity }

fn fingerprint(picture: [u8]) -> Text { crc.crc32(0, picture).hex(8) }

fn grays_of(food: Serving) -> List<u8> { food.cells.map(cell => cell?.gray else 0) }

// The food alone, from `waiter order DISH --seed 1`: as it's ordered, and all through its mischief.
table approved_food(dish: Dish) -> (Str, Str) {
  :boiled_sole      => ("4a889f37", "4c17c2b7")
  :lox_and_clams    => ("17a10ab3", "d881c9f1")
  :kippers_and_slaw => ("5ef9156a", "0bf9323b")
  :lobster_mousse   => ("f5f100c2", "79f14e6c")
  :duck_and_trout   => ("b6f21037", "890c2d66")
  :chips_and_sherry => ("b3bbd5f0", "e355c856")
  :hot_dog          => ("1593bfb2", "1159aaa9")
  :wings_and_kale   => ("55ec6e97", "55b88464")
  :quail_and_snacks => ("92065c95", "147adfc1")
  :pork_and_figs    => ("68531737", "7ca0967c")
  :roast_goat       => ("a0fb042e", "856f2ee1")
  :rack_of_lamb     => ("38005a3b", "7647ef2f")
  :peas_and_carrots => ("caa1fc45", "ac194155")
  :snow_peas        => ("6b204f5f", "521466ed")
  :mound_of_rice    => ("0a0ad668", "9905b6cb")
  :pot_of_noodles   => ("9fae3097", "6db5696c")
  :mixed_nuts       => ("7c3e1958", "1cea8a6f")
  :pears_and_cheese => ("0b588491", "641d92d4")
  :jelly_beans      => ("0eb9d8e4", "89d24373")
  :honey_bun        => ("efa6b44c", "b683a0ad")
  :muffin_and_pop   => ("5a9c4fdf", "e348b910")
  :tea_and_buns     => ("13a99e4a", "af943c92")
  :mug_of_juice     => ("530f86d0", "743fd695")
  :cake_and_rolls   => ("2b51aa1d", "4aab184f")
}

test "every dish looks as it did when it was approved" {
  dish = each(Dish.all)
  ordered = grays_of(Dinner.new(1, dish).meal().ordered)
  mischief = beat.all().flat_map(now => grays_of(kitchen.as_said(dish, now)))
  expect fingerprint(ordered) == approved_food(dish).0
  expect fingerprint(mischief) == approved_food(dish).1
}

// Every sheet from `waiter order --seed N`, flicker and all, in the order that they're saved.
const approved_dinners: List<(u64, Text)> = [
  (0, "d44838a9 e8f87d7f ad19d7d9 17cc96e5 b9f15f58 51ef7a6a 566d5c8e"),
  (1, "f1d0e040 bbae1975 2f93fb1a 81140814 171cd33f 2f9d1458 29c3453c"),
  (12, "04c31941 fd4fac08 3db89e88 c7ed1ed8 b9c46bd9 124a5fe4 f6c0a86c"),
  (18, "a20a7127 7de5b27f abfc836e 56fc8aeb 18a99227 602d9365 298f04a9"),
  (29, "c74bb947 8fe87e68 b80a0662 bae365d5 541e3f0b 38774e6c 1ea1c585"),
]

test "five whole dinners look as they did when they were approved" {
  (seed, approved) = each(approved_dinners)
  sheets = reels.shoot(Dinner.new(seed))
  expect sheets.map(sheet => fingerprint(sheet.frames.flat_map(frame => frame.grays))).join(" ")
    == approved
}

test "between them, those five have every feature, hat, dignity, table and garnish" {
  dinners = approved_dinners.map(((seed, _)) => Dinner.new(seed))
  faces = dinners.map(dinner => dinner.waiter.face) + dinners.map(dinner => dinner.diner.face)
  expect Set.of(faces.map(face => face.hair)) == Set.of(Hair.all)
  expect Set.of(faces.map(face => face.whiskers)) == Set.of(Whiskers.all)
  expect Set.of(faces.map(face => face.nose)) == Set.of(Nose.all)
  expect Set.of(dinners.map(dinner => dinner.diner.hat)) == Set.of(Hat.all)
  expect Set.of(dinners.map(dinner => dinner.waiter.dignity)) == Set.of(Dignity.all)
  expect Set.of(dinners.map(dinner => dinner.setting.cloth)) == Set.of(Cloth.all)
  expect Set.of(dinners.map(dinner => dinner.setting.rim)) == Set.of(Rim.all)
  expect Set.of(dinners.map(dinner => dinner.plating.garnish)) == Set.of(Garnish.all)
  expect Set.of(dinners.map(dinner => dinner.plating.pile)) == Set.of(Pile.all)
}

// The PPM files from `waiter takeout peas and carrots --seed 11 --scale 1`, in the order that
// they're saved.
const approved_takeout =
  "89e6d893 a7e90ac5 8d84f6d3 4fdb3b46 6a4ca1da 38c5b75b 949612b9 835568ba f7e357f3 b4fb6c3b"

// Expects those files in takeout/.
pub fn expect_takeout() {
  sheets = Saver.takeout.sheets().map(name => saved.file("takeout/{name}"))
  expect sheets.map(sheet => fingerprint(sheet)).join(" ") == approved_takeout
}

test "a takeout on magenta looks as it did when it was approved" with scenarios {
  option = each("", "--key ff00ff")
  with_tool(() => {
    expect run_command("takeout peas and carrots --seed 11 --scale 1 {option}").exit_code == 0
    expect_takeout()
    expect saved.file("takeout/atlas.json").contains(`"key":[255,0,255],`)
  })
}
