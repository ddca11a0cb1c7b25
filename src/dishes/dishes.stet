// The artwork for each dish on the menu. It's drawn with the middle of the plate as its origin.
import /src/beat { Beat }
import /src/drawing { Drawing }
import /src/menu { Dish }
import ./fish
import ./vegetables

pub fn as_ordered(dish: Dish) -> Drawing {
  match dish {
    :boiled_sole => fish.boiled_sole()
    :peas_and_carrots => vegetables.peas_and_carrots()
  }
}

pub fn as_said(dish: Dish, beat: Beat) -> Drawing {
  match dish {
    :boiled_sole => fish.soiled_bowl(beat)
    :peas_and_carrots => vegetables.keys_and_parrots(beat)
  }
}
