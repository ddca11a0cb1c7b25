import random
import ./dinner { Dinner }
import ./kitchen
import ./menu { Dish }

test "the cover hides all the food at first, and none at the end" {
  dinner = Dinner.new(3, each(Dish.all))
  var rng = random.new(3)
  food = kitchen.prepare(dinner.dish, dinner.plating, edit rng).ordered
  table = dinner.setting.scene()
  frames = unveiling(table, food, each(Dignity.impeccable, Dignity.tipsy))
  expect frames[0].1.size() == 0
  expect frames[15].0.grays == table.grays and frames[15].1.cells == food.cells
}
