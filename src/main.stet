// The command line. Only this module reaches the outside world.
import cli
import io
import ./atlas
import ./cards { Speech }
import ./dinner { Dinner }
import ./key_color { KeyColor, magenta }
import ./menu
import ./projector
import ./reels
import ./sheet { Scale, Sheet }
import ./takeout
import ./waiter { Dignity }

// Makes sprite sheets of a silent-film waiter who muddles your order.
type Command =
  | menu                            // list the dishes
  | order(dish: List<Text>, Order)  // order a dish, or name none and let the seed choose
  // order a dish as cut-out sprites, with an atlas for a game
  | takeout(dish: List<Text>, Order, Packing)

data Order {
  seed: u64?,  // decides the plating, the faces and the waiter's dignity (default: a new one)
  out: cli.File?,  // the folder for the sheets (default: dinner, or takeout for a takeout)
  scale: Scale = 2,  // how many times to enlarge each pixel
  dignity: Dignity?,  // how the waiter walks and lifts the cover (default: as the seed decides)
}

// The options that only a takeout has.
data Packing {
  key: KeyColor = magenta,  // the cut-outs' see-through color, as six hex digits
}

Command is cli.Cli

Order is cli.Cli {
  seed as "-s --seed N", out as "-o --out FOLDER", scale as "--scale N", dignity as "--dignity"
}

Packing is cli.Cli { key as "--key COLOR" }

type Service = at_table | to_go(KeyColor)

fn take_order(words: [Text], order: Order, service: Service) -> u8 {
  // The dinner that's served is decided by the words, the seed and the dignity alone.
  claim before serve(dinner, _, scale) {
    service == :at_table and is_as_ordered(dinner, words, order) and scale == order.scale
  }

  claim before hand_over(dinner, _, scale, key) {
    service == :to_go(key) and is_as_ordered(dinner, words, order) and scale == order.scale
  }

  claim if order.seed is not none { draw_seed never called }
  claim if result == 0 { serve returned _ or hand_over returned _ }

  dish = menu.find(words.join(" "))
  if dish is none and not words.is_empty() {
    return io.report(2, "waiter: that's not on the menu, sir. Try `waiter menu`.")
  }

  dinner = Dinner.new(order.seed else draw_seed(), dish, order.dignity)
  {
    match service {
      :at_table => serve(dinner, order.out?.path() else "dinner", order.scale)
      :to_go(key) => hand_over(dinner, order.out?.path() else "takeout", order.scale, key)
    }
  } catch e {
    return io.report(1, "waiter: {e}")
  }

  0
}

spec fn is_as_ordered(dinner: Dinner, words: [Text], order: Order) -> Bool {
  dinner == Dinner.new(order.seed else dinner.seed, menu.find(words.join(" ")), order.dignity)
}

fn draw_seed() -> u64 { u64(Random.below(1_000_000)) }

// It may not use Random or Clock, so the same dinner always gives the same files.
fn serve(dinner: Dinner, folder: Path, scale: Scale) uses files, Console {
  // It saves nothing but this dinner's sheets and its film.
  claim before io.save(_, saved, _) {
    any reels.shoot(filmed) returned footage {
      filmed == dinner
        and (footage.any(sheet => saved == sheet.ppm(scale, key: none))
          or saved == projector.svg(footage).bytes)
    }
  }

  // If it succeeds, it has saved every one of them.
  claim if succeeds {
    any reels.shoot(_) returned footage {
      every sheet in footage {
        any io.save(_, saved, _) returned _ { saved == sheet.ppm(scale, key: none) }
      } and any io.save(_, saved, _) returned _ { saved == projector.svg(footage).bytes }
    }
  }

  claim before io.save(_, _, _) { Console.print never called }
  claim never uses files except [io.make_folders, io.save]

  io.make_folders(folder)
  sheets = reels.shoot(dinner)
  for sheet in sheets {
    io.save("{folder}/{sheet.name}.ppm", sheet.ppm(scale, key: none), durable: false)
  }

  io.save("{folder}/film.svg", projector.svg(sheets), durable: false)
  announce(dinner, sheets)
  Console.print("  film.svg: all of it, to play in a browser")
}

// It may not use Random or Clock either.
fn hand_over(dinner: Dinner, folder: Path, scale: Scale, key: KeyColor) uses files, Console {
  // It saves nothing but this dinner's sprites and their atlas.
  claim before io.save(_, saved, _) {
    any takeout.pack(packed) returned sprites {
      packed == dinner
        and (sprites.any(sheet => saved == sheet.ppm(scale, key))
          or saved == atlas.text(dinner, sprites, scale, key).bytes)
    }
  }

  // If it succeeds, it has saved every one of them.
  claim if succeeds {
    any takeout.pack(_) returned sprites {
      every sheet in sprites {
        any io.save(_, saved, _) returned _ { saved == sheet.ppm(scale, key) }
      }
        and any io.save(_, saved, _) returned _ {
          saved == atlas.text(dinner, sprites, scale, key).bytes
        }
    }
  }

  // However it ends, no atlas vouches for the wrong sheets. The earlier one is gone before anything
  // is saved, and only sheets are saved until they all have been.
  claim before io.save(_, _, _) { io.remove(atlas_in(folder)) returned _ }
  claim before io.save(_, saved, _) {
    any takeout.pack(_) returned sprites {
      sprites.any(sheet => saved == sheet.ppm(scale, key)) or every sheet in sprites {
        any io.save(_, earlier, _) returned _ { earlier == sheet.ppm(scale, key) }
      }
    }
  }

  claim before io.remove(removed, _) { removed == atlas_in(folder) }
  claim before io.save(_, _, _) { Console.print never called }
  claim never uses files except [io.make_folders, io.remove, io.save]

  io.make_folders(folder)
  sheets = takeout.pack(dinner)
  io.remove(atlas_in(folder), durable: false)
  for sheet in sheets {
    io.save("{folder}/{sheet.name}.ppm", sheet.ppm(scale, key), durable: false)
  }

  prove every sheet in sheets {
    any io.save(_, saved, _) returned _ { saved == sheet.ppm(scale, key) }
  }

  io.save(atlas_in(folder), atlas.text(dinner, sheets, scale, key), durable: false)
  announce(dinner, sheets)
  Console.print("  atlas.json: where everything is, and when")
}

fn atlas_in(folder: Path) -> Path { "{folder}/atlas.json" }

fn announce(dinner: Dinner, sheets: [Sheet]) {
  Console.print("{Speech.order.lines(dinner.dish).join(" ")} (seed {dinner.seed})")
  Console.print(Speech.reply.lines(dinner.dish).join(" "))
  for sheet in sheets {
    Console.print("  {sheet.name}.ppm: {sheet.frames.size} frames, {sheet.columns} to a row")
  }
}

fn main() -> u8 {
  // Only the seed differs from one run to the next.
  claim never uses Clock
  claim never uses Random except [draw_seed]
  claim never uses draw_seed except [take_order]

  // What these two claim about saving and removing holds for the whole program.
  claim never uses files except [serve, hand_over]

  // A print ends the program if its reader has gone, so one mustn't come before a save.
  claim before io.save(_, _, _) { Console.print never called }

  command = cli.read<Command>("waiter") catch e { return cli.report(e) }
  match command {
    :menu => {
      Console.print(menu.listing().trim_end())
      0
    }
    :order(words, order) => take_order(words, order, :at_table)
    :takeout(words, order, packing) => take_order(words, order, :to_go(packing.key))
  }
}
