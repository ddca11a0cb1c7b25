import ./dinner { Dinner }

fn meal_for(dish: Dish, seed: Int) -> Meal {
  var rng = random.new(seed)
  prepare(dish, Dinner.new(u64(seed)).plating, edit rng)
}

test "the order and the result have the same pixels in different places" {
  meal = meal_for(each(Dish.all), each(0..3))
  expect meal.ordered.cells != meal.said.cells
  expect meal.ordered.cells.filter_map(cell => cell?.gray).sorted()
    == meal.said.cells.filter_map(cell => cell?.gray).sorted()
}

test "every plating of every dish is in the frame, with few crumbs" {
  dish = each(Dish.all)
  budget = as_said(dish, beat.first).size()
  for garnish in Garnish.all {
    for pile_percent in -8..=8 by 8 {
      plating = Plating { is_mirrored: false, pile_percent, garnish, is_garnish_left: true }
      helping = portion(dishes.as_ordered(dish), plating, budget)
      expect 0 <= budget - helping.size <= budget / 25
      expect helping.all(dab => 4 < stage.column(dab.cell) < 124 and 2 < stage.row(dab.cell) < 92)
    }
  }
}

test "seeds vary the plating" {
  expect Set.of(List.filled_by(8, seed => meal_for(:boiled_sole, seed).ordered.layout())).size == 8
}
