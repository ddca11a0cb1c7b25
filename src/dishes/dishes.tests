// What every result has to do as it misbehaves.
import /src/diner { plate_beside_him }
import /src/framing
import /src/looking { on_black }
import /src/place_setting { on_plate }
import /src/reading
import /src/shade { Shade }
import /src/sketch { sketch }

// The two places where a result is seen.
type Place = in_close_up | beside_the_diner

fn Place.result(self, dish: Dish, now: Beat) -> Drawing {
  match self {
    :in_close_up => on_plate(as_said(dish, now))
    :beside_the_diner => plate_beside_him(dish, now)
  }
}

test "every result's loop closes" {
  dish = each(Dish.all)
  looking.expect_clean_loop(now => on_black(Place.in_close_up.result(dish, now)))
}

test "no result is cut off by the frame, in close-up or beside the diner" {
  (dish, place) = (each(Dish.all), each(Place.all))
  for now in beat.all() {
    expect framing.is_clear_of_edges(sketch(place.result(dish, now)))
  }
}

// The results that have words in them, and how often each is seen in the 16 frames of a loop.
table Label | dish: Dish        | word: Str | shade: Shade | sightings: Int {
  caw       | :kippers_and_slaw | "CAW!"    | :ink         | 12
  quack     | :quail_and_snacks | "QUACK!"  | :ink         | 10
  lost      | :rack_of_lamb     | "LOST"    | :ink         | 16
  query     | :rack_of_lamb     | "?"       | :pearl       | 16
  achoo     | :snow_peas        | "ACHOO!"  | :pearl       | 5
  ton       | :tea_and_buns     | "TON"     | :pearl       | 48
}

test "a result's words can be read, in close-up and beside the diner" {
  (label, place) = (each(Label.all), each(Place.all))
  times_read = beat.all().sum(now => {
    picture = on_black(place.result(label.dish, now))
    reading.times_shown(picture.grays, label.word, label.shade.gray)
  })

  expect times_read == label.sightings
}
