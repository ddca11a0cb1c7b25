import ./dinner { Dinner }
import ./transformation { trembling }

test "the order and the result have the same pixels in different places" {
  meal = Dinner.new(u64(each(0..3)), each(Dish.all)).meal()
  expect meal.ordered.cells != meal.said.cells
  expect meal.ordered.cells.filter_map(cell => cell?.gray).sorted()
    == meal.said.cells.filter_map(cell => cell?.gray).sorted()
}

test "every plating of every dish is in the frame, with room to tremble and few crumbs" {
  set_time_limit(120s)
  dish = each(Dish.all)
  budget = as_said(dish, beat.first).size()
  food = dishes.as_ordered(dish)
  var rng = random.new(1)
  for garnish in Garnish.all {
    for pile in Pile.all {
      for (is_mirrored, is_garnish_left) in [
        (false, false),
        (false, true),
        (true, false),
        (true, true),
      ] {
        helping = portion(food, Plating { is_mirrored, pile, garnish, is_garnish_left }, budget)
        expect 0 <= budget - helping.size <= budget / 25
        expect helping.all(dab => 4 < stage.column(dab.cell) < 124 and 2 < stage.row(dab.cell) < 92)
        expect trembling(helping.map(dab => dab.cell)).size == 8

        // `prepare` would panic if the plate had too little room left for them.
        expect crumbs(helping, budget - helping.size, edit rng).size == budget - helping.size
      }
    }
  }
}

test "seeds vary the plating" {
  meals = List.filled_by(8, seed => Dinner.new(u64(seed), :boiled_sole).meal())
  expect Set.of(meals.map(meal => meal.ordered.layout())).size == 8
}
