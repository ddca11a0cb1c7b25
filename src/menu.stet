// What a diner can order, and what the waiter makes of it.

pub table Course | title: Str {
  fish           | "Fish"
  meat           | "Meat and game"
  vegetables     | "Vegetables and sides"
  sweets         | "Sweets and drinks"
}

// `remark` is the waiter's last word, once the diner has noticed.
pub table Dish     | course: Course | ordered: Str       | said: Str          | remark: Str {
  boiled_sole      | :fish          | "Boiled sole"      | "Soiled bowl"      | "It was clean when it swam, sir."
  lox_and_clams    | :fish          | "Lox and clams"    | "Clocks and lambs" | "Served with a little thyme, sir."
  kippers_and_slaw | :fish          | "Kippers and slaw" | "Slippers and caw" | "Does sir not care to eat crow?"
  lobster_mousse   | :fish          | "Lobster mousse"   | "Mobster loose"    | "I saw nothing, sir."
  duck_and_trout   | :fish          | "Duck and trout"   | "Truck and doubt"  | "Is sir quite sure?"
  chips_and_sherry | :fish          | "Chips and sherry" | "Ships and cherry" | "Would sir care for a port?"
  hot_dog          | :meat          | "Hot dog"          | "Dot hog"          | "The chef spotted it himself, sir."
  wings_and_kale   | :meat          | "Wings and kale"   | "Kings and whale"  | "It is a rather rich dish, sir."
  quail_and_snacks | :meat          | "Quail and snacks" | "Snail and quacks" | "The ducks will bring the bill, sir."
  pork_and_figs    | :meat          | "Pork and figs"    | "Fork and pigs"    | "Sir did say very rare."
  roast_goat       | :meat          | "Roast goat"       | "Ghost wrote"      | "The recipe is not our own, sir."
  rack_of_lamb     | :meat          | "Rack of lamb"     | "Lack of ram"      | "The ram is off, sir."
  peas_and_carrots | :vegetables    | "Peas and carrots" | "Keys and parrots" | "They repeat on one, sir."
  snow_peas        | :vegetables    | "Snow peas"        | "Poe sneeze"       | "A second helping? Nevermore, sir."
  mound_of_rice    | :vegetables    | "Mound of rice"    | "Round of mice"    | "This round is on the house, sir."
  pot_of_noodles   | :vegetables    | "Pot of noodles"   | "Knot of poodles"  | "One twirls them on the fork, sir."
  mixed_nuts       | :vegetables    | "Mixed nuts"       | "Nixed mutts"      | "No dogs at the table, sir."
  pears_and_cheese | :vegetables    | "Pears and cheese" | "Chairs and peas"  | "Sir did ask to be seated."
  jelly_beans      | :sweets        | "Jelly beans"      | "Belly jeans"      | "It goes straight to the hips, sir."
  honey_bun        | :sweets        | "Honey bun"        | "Bunny Hun"        | "It has already sacked the salad, sir."
  muffin_and_pop   | :sweets        | "Muffin and pop"   | "Puffin and mop"   | "He cleans up after himself, sir."
  tea_and_buns     | :sweets        | "Tea and buns"     | "Bee and tons"     | "Just something light, sir."
  mug_of_juice     | :sweets        | "Mug of juice"     | "Jug of moose"     | "Freshly squeezed in, sir."
  cake_and_rolls   | :sweets        | "Cake and rolls"   | "Rake and coals"   | "I shall be raked over them, sir."
}

// Finds a dish by its name on the menu, in any case, with hyphens or spaces, and with "&" for
// "and".
pub fn find(name: Str) -> Dish? {
  wanted = name.replace("-", " ").replace("&", " and ").lower_ascii().words().list().join(" ")
  Dish.all.first_where(dish => dish.ordered.lower_ascii() == wanted)
}

// Lists the dishes by course, and doesn't give away what they'll turn into.
pub fn listing() -> Text {
  var sections = List<Text>()
  for course in Course.all {
    dishes = Dish.all.filter(dish => dish.course == course)
    sections.push("{course.title}\n" + dishes.map(dish => "  {dish.ordered}\n").join(""))
  }

  sections.join("\n")
}
