import ./drawing { dots }
import ./key_color { magenta }
import ./looking

fn box_of_dots(path: Str, scale: Scale) -> Bounds? { box_around(film.cut_out(dots(path)), scale) }

test "a box holds just what its frame shows, in saved pixels" {
  expect box_of_dots("", 2) is none
  expect box_of_dots("0,0", 1) == (0, 0, 1, 1)
  expect box_of_dots("127,95", 8) == (1016, 760, 8, 8)
  expect box_of_dots("9,2 4,5 20,6 7,30", 3) == (12, 6, 51, 87)
  expect box_around(film.still(looking.black()), 2) == (0, 0, 256, 192)
}

fn atlas_of(dinner: Dinner, scale: Scale) -> Text {
  text(dinner, takeout.pack(dinner), scale, magenta)
}

test "the atlas names its dinner, and spells out the seed" {
  written = atlas_of(Dinner.new(u64.max_value(), :cake_and_rolls, :ruined), 3)
  expect written.starts_with(
    `{"ordered":"Cake and rolls","said":"Rake and coals","seed":"18446744073709551615",`
      + `"dignity":"ruined","fps":10,"frame":[384,288],"key":[255,0,255],`
      + `"sheets":{"room":{"file":"room.ppm","columns":8,"loops":true,"boxes":[[0,0,384,288],`
  )

  // No food shows until the cover rises.
  expect written.contains(
    `"unveiled":{"file":"unveiled.ppm","columns":8,"loops":false,"boxes":[null,`
  )
}

test "the atlas's film lasts 300 frames, and names only frames that exist" {
  atlas = json.decode<Atlas>(atlas_of(Dinner.new(1), 1))
  expect atlas.film.size == 300
  expect atlas.film[40] == [("room", 0), ("waiter", 0)]
  for stack in atlas.film {
    for (name, frame) in stack {
      expect atlas.sheets.get(name) is some(listed) and 0 <= frame < listed.boxes.size
    }
  }

  expect atlas.sheets.keys().filter(name => atlas.sheets.get(name)?.loops == true)
    == ["room", "waiter", "result", "side-dish"]
}

// README.md's page goes by this to tell which sheets the key applies to.
test "each stack is a solid sheet, with only cut-outs in front of it" {
  for stack in json.decode<Atlas>(atlas_of(Dinner.new(1), 1)).film {
    for depth, (name, _) in stack { expect (name is "room" | "table" | "titles") == (depth == 0) }
  }
}
