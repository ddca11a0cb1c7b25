import ./dinner { Dinner }
import ./looking
import ./menu { Dish }

test "the cover hides all the food at first, and none at the end" {
  dinner = Dinner.new(3, each(Dish.all))
  food = dinner.meal().ordered
  table = dinner.setting.scene()
  frames = unveiling(table, food, each(Dignity.all))
  expect frames[0].1.size() == 0
  expect frames[15].0.grays == table.grays and frames[15].1.cells == food.cells
}

test "the table stays where it is as the cover comes off" {
  dignity = each(Dignity.all)
  table = Dinner.new(3).setting.scene()
  covers = unveiling(looking.black(), Serving.of([]), dignity)
  for index, (scene, _) in unveiling(table, Serving.of([]), dignity) {
    cover = covers[index].0.grays
    expect every cell, gray in scene.grays {
      gray == if cover[cell] == 0 { table.grays[cell] } else { cover[cell] }
    }
  }
}
