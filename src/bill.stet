// An itemized bill, which charts a dish's pixels by shade.
import ./drawing { Drawing, block, group, line, polygon, stamped }
import ./film { Scene }
import ./kitchen { Meal }
import ./lettering { centered, lettered, width_of }
import ./menu { Dish }
import ./serving { Serving }
import ./shade { Shade }

const left = 14.0
const right = 114.0
const bar_start = 48.0
const longest_bar = 42

// The dish before its transformation, or after it. A chart prints this name beside its total.
pub type Side = before | after

pub fn Side.food(self, meal: Meal) -> read Serving {
  match self {
    :before => meal.ordered
    :after => meal.said
  }
}

fn Side.title(self, dish: Dish) -> Str {
  match self {
    :before => dish.ordered
    :after => dish.said
  }
}

pub type Page = picture(Side) | chart(Side)

// The frames of the bill's sheet.
pub const pages: List<Page> = [:picture(:before), :chart(:before), :picture(:after), :chart(:after)]

pub fn Page.frame(self) -> Int { pages.find(self) else panic("the bill has every page") }

pub fn chart(side: Side, dish: Dish, meal: Meal) -> Scene {
  food = side.food(meal)
  largest = Shade.all.map(shade => food.count(shade)).max() else panic("there are shades")
  items = Shade.all.map(shade => {
    count = food.count(shade)
    bar = block(0, 1, F64(count * longest_bar / largest), 5, shade)
    group([item(shade.name, count), bar.at(bar_start, 0).only_if(count > 0)])
      .at(0, F64(21 + 9 * Int(shade)))
  })

  Scene.painted((_, _) => 48).plus(group([
    paper(),
    centered(side.title(dish), :ink).at(64, 7),
    stamped(line("{left},0 {right},0", :slate), "0,18 0,76"),
    group(items),
    item("Pixels {side.name}", food.size()).at(0, 79),
  ]))
}

fn item(name: Str, count: Int) -> Drawing {
  amount = "{count}"
  group([
    lettered(name, :ink).at(left, 0),
    lettered(amount, :ink).at(right + 1 - F64(width_of(amount)), 0),
  ])
}

// A slip that's been torn from a pad.
fn paper() -> Drawing {
  teeth =
    stamped(polygon("-4,0 0,3 4,0", :pearl), List.filled_by(14, i => "{12 + 8 * i},89").join(" "))

  group([block(8, 3, 120, 89, :pearl), teeth]).flat()
}
