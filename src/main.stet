// The command line. Only this module reaches the outside world.
import cli
import io
import ./atlas
import ./cards { Speech }
import ./dinner { Dinner }
import ./key_color { KeyColor, magenta }
import ./menu
import ./projector
import ./reels
import ./sheet { Scale, Sheet }
import ./takeout
import ./waiter { Dignity }

// Makes sprite sheets of a silent-film waiter who muddles your order.
type Command =
  | menu                                    // list the dishes
  | order(dish: List<Text>, SharedOptions)  // order a dish, or name none and let the seed choose
  // order a dish as cut-out sprites, with an atlas for a game
  | takeout(dish: List<Text>, SharedOptions, TakeoutOptions)

data SharedOptions {
  seed: u64?,  // decides the plating, the faces and the waiter's dignity (default: a new one)
  out: cli.File?,  // the folder for the sheets (default: dinner, or takeout for a takeout)
  scale: Scale = 2,  // how many times to enlarge each pixel
  dignity: Dignity?,  // how the waiter walks and lifts the cover (default: as the seed decides)
}

data TakeoutOptions {
  key: KeyColor = magenta,  // the cut-outs' see-through color, as six hex digits
}

Command is cli.Cli

SharedOptions is cli.Cli {
  seed as "-s --seed N", out as "-o --out FOLDER", scale as "--scale N", dignity as "--dignity"
}

TakeoutOptions is cli.Cli { key as "--key COLOR" }

// Returns the exit code.
fn wait_on(words: [Text], options: SharedOptions, service: Service) -> u8 {
  // The dinner that's served is decided by the words, the seed and the dignity alone.
  claim before serve(dinner, served_as, _, scale) {
    is_as_asked(dinner, words, options) and served_as == service and scale == options.scale
  }

  claim if options.seed is not none { draw_seed never called }
  claim if result == 0 { serve returned _ }

  dish = menu.find(words.join(" "))
  if dish is none and not words.is_empty() {
    return io.report(2, "waiter: that's not on the menu, sir. Try `waiter menu`.")
  }

  dinner = Dinner.new(options.seed else draw_seed(), dish, options.dignity)
  folder = options.out?.path() else service.usual_folder()
  serve(dinner, service, folder, options.scale) catch e { return io.report(1, "waiter: {e}") }
  0
}

spec fn is_as_asked(dinner: Dinner, words: [Text], options: SharedOptions) -> Bool {
  dinner == Dinner.new(options.seed else dinner.seed, menu.find(words.join(" ")), options.dignity)
}

fn draw_seed() -> u64 { u64(Random.below(1_000_000)) }

type Service = order | takeout(KeyColor)

fn Service.usual_folder(self) -> Path {
  match self {
    :order => "dinner"
    :takeout(_) => "takeout"
  }
}

fn Service.key(self) -> KeyColor? {
  match self {
    :order => none
    :takeout(key) => key
  }
}

// Saves the sheets, and then an order's film or a takeout's atlas. It may not use Random or Clock,
// so the same dinner always gives the same files.
fn serve(dinner: Dinner, service: Service, folder: Path, scale: Scale) uses files, Console {
  spec ppms = ppms_due(dinner, service, scale)
  spec last_file = last_file_due(dinner, service, scale)

  // It saves nothing but this dinner's files.
  claim before io.save(_, saved, _) { ppms.has(saved) or saved == last_file }

  // If it succeeds, it has saved all of them.
  claim if succeeds { are_all_saved(ppms) and is_saved(last_file) }

  // The film or the atlas waits until every sheet is saved.
  claim before io.save(_, saved, _) { ppms.has(saved) or are_all_saved(ppms) }

  // A takeout saves nothing until the earlier atlas is gone, and nothing else is ever removed.
  claim before io.save(_, _, _) { service is :order or io.remove(atlas_in(folder)) returned _ }
  claim before io.remove(removed, _) { service is :takeout(_) and removed == atlas_in(folder) }
  claim never uses files except [io.make_folders, io.remove, io.save]

  // It prints nothing until it has finished saving.
  claim before io.save(_, _, _) { Console.print never called }

  io.make_folders(folder)
  sheets = match service {
    :order => reels.shoot(dinner)
    :takeout(_) => takeout.pack(dinner)
  }

  prove ppms == sheets.map(sheet => sheet.ppm(scale, service.key()))

  if service is :takeout(_) { io.remove(atlas_in(folder), durable: false) }
  for sheet in sheets {
    io.save("{folder}/{sheet.name}.ppm", sheet.ppm(scale, service.key()), durable: false)
  }

  prove are_all_saved(ppms)

  match service {
    :order => io.save("{folder}/film.svg", projector.svg(sheets), durable: false)
    :takeout(key) =>
      io.save(atlas_in(folder), atlas.text(dinner, sheets, scale, key), durable: false)
  }

  announce(dinner, service, sheets)
}

// What has to be in each sheet's file.
spec fn ppms_due(dinner: Dinner, service: Service, scale: Scale) -> [List<u8>] {
  match service {
    :order => reels.shoot(dinner).map(sheet => sheet.ppm(scale, key: none))
    :takeout(key) => takeout.pack(dinner).map(sheet => sheet.ppm(scale, key))
  }
}

spec fn last_file_due(dinner: Dinner, service: Service, scale: Scale) -> [u8] {
  match service {
    :order => projector.svg(reels.shoot(dinner)).bytes
    :takeout(key) => atlas.text(dinner, takeout.pack(dinner), scale, key).bytes
  }
}

spec fn is_saved(file: [u8]) -> Bool {
  any io.save(_, saved, _) returned _ { saved == file }
}

spec fn are_all_saved(files: [List<u8>]) -> Bool {
  every file in files { is_saved(file) }
}

fn atlas_in(folder: Path) -> Path { "{folder}/atlas.json" }

fn announce(dinner: Dinner, service: Service, sheets: [Sheet]) {
  Console.print("{Speech.order.lines(dinner.dish).join(" ")} (seed {dinner.seed})")
  Console.print(Speech.reply.lines(dinner.dish).join(" "))
  for sheet in sheets {
    Console.print("  {sheet.name}.ppm: {sheet.frames.size} frames, {sheet.columns} to a row")
  }

  match service {
    :order => Console.print("  film.svg: all of it, to play in a browser")
    :takeout(_) => Console.print("  atlas.json: where everything is, and when")
  }
}

fn main() -> u8 {
  // Only the seed differs from one run to the next.
  claim never uses Clock
  claim never uses Random except [draw_seed]
  claim never uses draw_seed except [wait_on]

  // What `serve` claims about saving and removing holds for the whole program.
  claim never uses files except [serve]

  // A print ends the program if its reader has gone, so one mustn't come before a save.
  claim before io.save(_, _, _) { Console.print never called }

  command = cli.read<Command>("waiter") catch e { return cli.report(e) }
  match command {
    :menu => {
      Console.print(menu.listing().trim_end())
      0
    }
    :order(words, options) => wait_on(words, options, :order)
    :takeout(words, options, own) => wait_on(words, options, :takeout(own.key))
  }
}
