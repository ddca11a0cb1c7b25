import random
import ./dinner { Dinner }
import ./film
import ./menu { Dish }
import ./place_setting { Cloth, PlaceSetting, Rim }

// The frames in which all of the pixels are in their squads.
fn march_of(dish: Dish) -> List<Serving> { copy transformation(Dinner.new(1, dish).meal())[19..32] }

fn neighbors(cell: Cell) -> List<Cell> {
  [(-1, 0), (1, 0), (0, -1), (0, 1)].filter_map(
    ((x, y)) => stage.cell_at(stage.column(cell) + x, stage.row(cell) + y)
  )
}

// The patches of food that are too large to be legs.
fn squads_in(food: Serving) -> List<List<Cell>> {
  var squads = List<List<Cell>>(), seen = Set<Cell>()
  for start in food.layout() {
    var patch = List<Cell>(), waiting: List<Cell> = [start]
    while waiting.pop() is some(cell) {
      if food.cells[cell] is none or seen.has(cell) { continue }
      seen.add(cell)
      patch.push(cell)
      waiting.append(neighbors(cell))
    }

    if patch.size > 6 { squads.push(patch) }
  }

  squads
}

test "nothing as pale as the plate marches on the table, but for a squad's eye" {
  for food in march_of(each(Dish.all)) {
    for squad in squads_in(food) {
      on_table = squad.filter(cell => stage.row(cell) >= 55)
      expect on_table.count(cell => food.cells[cell] is some(:silver | :pearl)) <= 1
    }
  }
}

test "every squad stands apart, and its outline stands out from every table" {
  var rng = random.new(1)
  tables = Cloth.all.flat_map(cloth => Rim.all.map(rim => PlaceSetting { cloth, rim }.scene()))
  for food in march_of(each(Dish.all)) {
    outlines = squads_in(food).map(squad => {
      squad.filter(cell => neighbors(cell).any(next => food.cells[next] is none))
    })

    expect outlines.size == 30
    for table in tables {
      (empty, full) = (film.shoot(table, edit rng), film.shoot_food(table, food, edit rng))
      for outline in outlines {
        clear = outline.count(cell => (Int(full.grays[cell]) - empty.grays[cell]).abs() >= 40)
        expect 2 * clear > outline.size
      }
    }
  }
}
