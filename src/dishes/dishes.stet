// The artwork for each dish on the menu. It's drawn with the middle of the plate as its origin.
import /src/beat { Beat }
import /src/drawing { Drawing }
import /src/menu { Dish }
import ./fish
import ./meat
import ./sweets
import ./vegetables

// Plating resizes this and may mirror it.
pub fn as_ordered(dish: Dish) -> Drawing {
  match dish {
    :boiled_sole => fish.boiled_sole()
    :lox_and_clams => fish.lox_and_clams()
    :kippers_and_slaw => fish.kippers_and_slaw()
    :lobster_mousse => fish.lobster_mousse()
    :duck_and_trout => fish.duck_and_trout()
    :chips_and_sherry => fish.chips_and_sherry()
    :hot_dog => meat.hot_dog()
    :wings_and_kale => meat.wings_and_kale()
    :quail_and_snacks => meat.quail_and_snacks()
    :pork_and_figs => meat.pork_and_figs()
    :roast_goat => meat.roast_goat()
    :rack_of_lamb => meat.rack_of_lamb()
    :peas_and_carrots => vegetables.peas_and_carrots()
    :snow_peas => vegetables.snow_peas()
    :mound_of_rice => vegetables.mound_of_rice()
    :pot_of_noodles => vegetables.pot_of_noodles()
    :mixed_nuts => vegetables.mixed_nuts()
    :pears_and_cheese => vegetables.pears_and_cheese()
    :jelly_beans => sweets.jelly_beans()
    :honey_bun => sweets.honey_bun()
    :muffin_and_pop => sweets.muffin_and_pop()
    :tea_and_buns => sweets.tea_and_buns()
    :mug_of_juice => sweets.mug_of_juice()
    :cake_and_rolls => sweets.cake_and_rolls()
  }
}

pub fn as_said(dish: Dish, beat: Beat) -> Drawing {
  match dish {
    :boiled_sole => fish.soiled_bowl(beat)
    :lox_and_clams => fish.clocks_and_lambs(beat)
    :kippers_and_slaw => fish.slippers_and_caw(beat)
    :lobster_mousse => fish.mobster_loose(beat)
    :duck_and_trout => fish.truck_and_doubt(beat)
    :chips_and_sherry => fish.ships_and_cherry(beat)
    :hot_dog => meat.dot_hog(beat)
    :wings_and_kale => meat.kings_and_whale(beat)
    :quail_and_snacks => meat.snail_and_quacks(beat)
    :pork_and_figs => meat.fork_and_pigs(beat)
    :roast_goat => meat.ghost_wrote(beat)
    :rack_of_lamb => meat.lack_of_ram(beat)
    :peas_and_carrots => vegetables.keys_and_parrots(beat)
    :snow_peas => vegetables.poe_sneeze(beat)
    :mound_of_rice => vegetables.round_of_mice(beat)
    :pot_of_noodles => vegetables.knot_of_poodles(beat)
    :mixed_nuts => vegetables.nixed_mutts(beat)
    :pears_and_cheese => vegetables.chairs_and_peas(beat)
    :jelly_beans => sweets.belly_jeans(beat)
    :honey_bun => sweets.bunny_hun(beat)
    :muffin_and_pop => sweets.puffin_and_mop(beat)
    :tea_and_buns => sweets.bee_and_tons(beat)
    :mug_of_juice => sweets.jug_of_moose(beat)
    :cake_and_rolls => sweets.rake_and_coals(beat)
  }
}
