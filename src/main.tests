// These tests run the real main on a simulated machine.
import crc
import server/scenarios { run_command }
import ./reading

fn with_tool(scene: fn()) { scenarios.run(main, autostart: false, scene) }

test "the menu lists the dishes by course" with scenarios {
  with_tool(() => {
    listed = run_command("menu")
    expect listed.exit_code == 0
    expect listed.stdout == """
      Fish
        Boiled sole
        Lox and clams
        Kippers and slaw
        Lobster mousse
        Duck and trout
        Chips and sherry

      Meat and game
        Hot dog
        Wings and kale
        Quail and snacks
        Pork and figs
        Roast goat
        Rack of lamb

      Vegetables and sides
        Peas and carrots
        Snow peas
        Mound of rice
        Pot of noodles
        Mixed nuts
        Pears and cheese

      Sweets and drinks
        Jelly beans
        Honey bun
        Muffin and pop
        Tea and buns
        Mug of juice
        Cake and rolls

      """
  })
}

test "an order is repeated wrongly, and its sheets are saved" with scenarios {
  with_tool(() => {
    served = run_command("order peas and carrots --seed 7 --scale 1")
    expect served.exit_code == 0
    expect served.stdout.starts_with("""
      “Peas and carrots, please.” (seed 7)
      “Keys and parrots, very good.”
      """)
    expect saved("dinner/mischief.ppm").starts_with("P6\n1024 192\n255\n")
    expect saved("dinner/film.svg").starts_with("<svg ")
  })
}

test "each of these orders announces its dish, its muddle and its files" with scenarios {
  (order, seed, ordered, said) = each(
    ("peas and carrots", 11, "Peas and carrots", "Keys and parrots"),
    ("peas & carrots", 1, "Peas and carrots", "Keys and parrots"),
    ("cake and rolls", 1, "Cake and rolls", "Rake and coals"),
    ("", 22, "Cake and rolls", "Rake and coals"),
    ("--dignity tipsy", 22, "Cake and rolls", "Rake and coals"),
    ("", 7, "Mixed nuts", "Nixed mutts"),
  )

  with_tool(() => {
    served = run_command("order {order} --seed {seed} --scale 1")
    expect served.exit_code == 0
    expect served.stdout == """
      “{ordered}, please.” (seed {seed})
      “{said}, very good.”
        cards.ppm: 12 frames, 4 to a row
        walk.ppm: 16 frames, 8 to a row
        cover.ppm: 16 frames, 8 to a row
        transformation.ppm: 48 frames, 8 to a row
        mischief.ppm: 16 frames, 8 to a row
        double-take.ppm: 32 frames, 8 to a row
        bill.ppm: 4 frames, 2 to a row
        film.svg: all of it, to play in a browser

      """
  })
}

fn saved(path: Str) -> List<u8> {
  scenarios.read_file_bytes(path) else panic("it wasn't saved")
}

// Cuts a sheet that was saved at scale 1 into its frames.
fn saved_frames(path: Str) -> List<List<u8>> {
  file = saved(path)
  header = file.split('\n').list().first_items(3).map(line => line.utf8_lossy())
  [some(width), some(height)] = header[1].words().map(word => word.to_int()) else {
    panic("a PPM gives its size")
  }

  pixels = file.last_items(3 * width * height)
  columns = width / 128
  List.filled_by(columns * height / 96, frame => List.filled_by(128 * 96, cell => {
    pixels[3 * ((frame / columns * 96 + cell / 128) * width + frame % columns * 128 + cell % 128)]
  }))
}

test "the saved cards and bill read as the brief has it" with scenarios {
  with_tool(() => {
    expect run_command("order peas and carrots --seed 7 --scale 1").exit_code == 0
    speeches = saved_frames("dinner/cards.ppm").map(frame => reading.card(frame))
    expect speeches[0] == "“Peas and carrots, please.”"
    expect speeches[4] == "“Keys and parrots, very good.”"
    expect speeches[8] == "“They repeat on one, sir.”"

    bill = saved_frames("dinner/bill.ppm")
    expect reading.bill(bill[1]).title == "Peas and carrots"
    expect reading.bill(bill[3]).title == "Keys and parrots"
    expect reading.bill(bill[3]).items[0].amount == "{bill[2].count(gray => gray == 21)}"
  })
}

const file_names = [
  "cards.ppm", "walk.ppm", "cover.ppm", "transformation.ppm", "mischief.ppm", "double-take.ppm",
  "bill.ppm", "film.svg",
]

// Names the files, so that a failure doesn't print megabytes of pixels.
fn files_that_differ(one: Str, other: Str) -> List<Str> {
  file_names.filter(name => saved("{one}/{name}") != saved("{other}/{name}"))
}

test "a seed always orders the same dinner, and another seed a different one" with scenarios {
  with_tool(() => {
    first = run_command("order --seed 5 --scale 1 --out a")
    scenarios.move_clock(scenarios.day)
    expect run_command("order --seed 5 --scale 1 --out b") == first
    expect run_command("order --seed 6 --scale 1 --out c").exit_code == 0
    expect files_that_differ("a", "b") == []
    expect files_that_differ("a", "c") == file_names
  })
}

test "a dignity changes the walk and the cover, and no other sheet" with scenarios {
  with_tool(() => {
    own = Dinner.new(5).waiter.dignity
    usual = run_command("order --seed 5 --scale 1 --out usual")
    for dignity in Dignity.all {
      expect run_command("order --seed 5 --scale 1 --dignity {dignity.name}") == usual
      changed = files_that_differ("usual", "dinner")
      expect changed == if dignity == own { [] } else { ["walk.ppm", "cover.ppm", "film.svg"] }
    }
  })
}

fn printed_seed(stdout: Str) -> u64 {
  (_, some(rest)) = stdout.cut_text("(seed ") else panic("no seed was printed")
  rest.cut(')').0.to_u64() else panic("the seed isn't a number")
}

test "with no seed, a new one is drawn, and it orders that dinner again" with scenarios {
  with_tool(() => {
    first = run_command("order --scale 1 --out a")
    seed = printed_seed(first.stdout)
    expect run_command("order --seed {seed} --scale 1 --out b") == first
    expect files_that_differ("a", "b") == []
    expect printed_seed(run_command("order --scale 1 --out c").stdout) != seed
  })
}

test "a bad order is refused, and nothing is saved" with scenarios {
  with_tool(() => {
    for arguments in [
      "order gruel",
      "order keys and parrots",
      "order --scale 0",
      "order --scale 9",
      "order --dignity sober",
      "order --dignity tip",
      "order --dignity Tipsy",
      "order --seed=-1",
      "order --seed 18446744073709551616",
    ] {
      expect run_command(arguments).exit_code == 2
    }

    expect run_command("order gruel").stderr.contains("not on the menu")
    expect saved_names() == []
  })
}

test "flan and pies is refused like any other unknown dish" with scenarios {
  with_tool(() => {
    refused = run_command("order flan and pies --seed 1")
    expect refused.exit_code == 2 and refused.stdout == ""
    expect refused == run_command("order gruel --seed 1")
    expect saved_names() == []
  })
}

fn saved_names() -> List<Str> {
  file_names.filter(name => scenarios.read_file_bytes("dinner/{name}") is not none)
}

test "an order replaces an earlier one's files, and leaves others alone" with scenarios {
  with_tool(() => {
    expect run_command("order --seed 1").exit_code == 0
    expect saved("dinner/bill.ppm").starts_with("P6\n512 384\n255\n")  // The usual scale is 2.
    scenarios.write_file("dinner/tip.txt", "a shilling")
    expect run_command("order --seed 2 --scale 1").exit_code == 0
    expect run_command("order --seed 2 --scale 1 --out fresh").exit_code == 0
    expect files_that_differ("dinner", "fresh") == []
    expect scenarios.read_file("dinner/tip.txt") == "a shilling"
  })
}

test "a file that can't be saved is reported, and the sheets before it stay" with scenarios {
  with_tool(() => {
    scenarios.write_file("dinner/cover.ppm/inside", "This makes cover.ppm a folder.")
    refused = run_command("order --seed 1 --scale 1")
    expect refused.exit_code == 1 and refused.stderr.contains("cover.ppm")
    expect saved_names() == ["cards.ppm", "walk.ppm"]
  })
}

test "an order that fails isn't undone, and ordering again mends the folder" with scenarios {
  with_tool(() => {
    expect run_command("order hot dog --seed 2 --scale 1 --out fresh").exit_code == 0
    expect run_command("order --seed 1 --scale 1").exit_code == 0
    scenarios.remove_file("dinner/mischief.ppm")
    scenarios.write_file("dinner/mischief.ppm/keep.txt", "A folder is in the way.\n")
    refused = run_command("order hot dog --seed 2 --scale 1")
    expect refused.exit_code == 1 and refused.stdout == ""
    expect refused.stderr.contains("mischief.ppm")
    expect saved("dinner/cards.ppm") == saved("fresh/cards.ppm")
    expect saved("dinner/bill.ppm") != saved("fresh/bill.ppm")

    scenarios.remove_file("dinner/mischief.ppm/keep.txt")
    _ = scenarios.main_host().edit_disk(disk => disk.folders.swap_remove("dinner/mischief.ppm"))
    expect run_command("order hot dog --seed 2 --scale 1").exit_code == 0
    expect files_that_differ("dinner", "fresh") == []
  })
}

test "a folder that can't be made is reported" with scenarios {
  with_tool(() => {
    scenarios.write_file("taken", "a file")
    refused = run_command("order --out taken")
    expect refused.exit_code == 1 and refused.stderr.contains("taken")
  })
}

const takeout_names = [
  "room.ppm", "table.ppm", "titles.ppm", "waiter.ppm", "cloche.ppm", "unveiled.ppm", "dish.ppm",
  "result.ppm", "diner.ppm", "side-dish.ppm", "atlas.json",
]

fn takeout_in(folder: Str) -> List<Str> {
  takeout_names.filter(name => scenarios.read_file_bytes("{folder}/{name}") is not none)
}

fn takeouts_differ_in(one: Str, other: Str) -> List<Str> {
  takeout_names.filter(name => saved("{one}/{name}") != saved("{other}/{name}"))
}

test "each of these takeouts announces its dish, its muddle and its files" with scenarios {
  (arguments, folder, seed, ordered, said) = each(
    ("peas and carrots --scale 1", "takeout", "11", "Peas and carrots", "Keys and parrots"),
    ("--scale 3 --out game/art", "game/art", "7", "Mixed nuts", "Nixed mutts"),
    (
      "'Cake & Rolls' --dignity ruined --scale 1",
      "takeout",
      "18446744073709551615",
      "Cake and rolls",
      "Rake and coals",
    ),
    (
      "peas and carrots --scale 1 --key 00ff00",
      "takeout",
      "11",
      "Peas and carrots",
      "Keys and parrots",
    ),
    ("--scale 3 --key '#1E90Ff' --out game/art", "game/art", "7", "Mixed nuts", "Nixed mutts"),
    ("hot dog --dignity ruined --scale 1 --key 000000", "takeout", "2", "Hot dog", "Dot hog"),
  )

  with_tool(() => {
    served = run_command("takeout {arguments} --seed {seed}")
    expect served.exit_code == 0
    expect served.stdout == """
      “{ordered}, please.” (seed {seed})
      “{said}, very good.”
        room.ppm: 16 frames, 8 to a row
        table.ppm: 2 frames, 2 to a row
        titles.ppm: 5 frames, 5 to a row
        waiter.ppm: 16 frames, 8 to a row
        cloche.ppm: 16 frames, 8 to a row
        unveiled.ppm: 16 frames, 8 to a row
        dish.ppm: 48 frames, 8 to a row
        result.ppm: 16 frames, 8 to a row
        diner.ppm: 32 frames, 8 to a row
        side-dish.ppm: 16 frames, 8 to a row
        atlas.json: where everything is, and when

      """
    expect takeout_in(folder) == takeout_names and saved_names() == []
  })
}

test "a bad takeout is refused, and nothing is saved" with scenarios {
  (arguments, complaint) = each(
    ("hot dog --seed 2 --dignity sober", "dignity"),
    ("keys and parrots --seed 2", "menu"),
    ("--scale 9", "scale"),
    ("hot dog --seed 2 --key green", "--key"),
    ("hot dog --seed 2 --key '#0f0'", "--key"),
    ("hot dog --seed 2 --key 00ff00ff", "--key"),
    ("hot dog --seed 2 --key 0xff00", "--key"),
    ("hot dog --seed 2 --key ''", "--key"),
    ("hot dog --seed 2 --key 151515", "--key: can't be one of the six grays"),
    ("hot dog --seed 2 --key '#F7f7f7'", "--key: can't be one of the six grays"),
  )

  with_tool(() => {
    refused = run_command("takeout {arguments}")
    expect refused.exit_code == 2 and refused.stdout == "" and refused.stderr.contains(complaint)
    expect takeout_in("takeout") == []
  })
}

test "if the earlier atlas can't be got out of the way, no sheet is changed" with scenarios {
  with_tool(() => {
    scenarios.write_file("takeout/atlas.json/keep.txt", "A folder is in the way.\n")
    scenarios.write_file("takeout/room.ppm", "An earlier sheet.\n")
    refused = run_command("takeout hot dog --seed 2 --scale 1")
    expect refused.exit_code == 1 and refused.stdout == "" and refused.stderr.contains("atlas.json")
    expect takeout_in("takeout") == ["room.ppm"]
    expect scenarios.read_file("takeout/room.ppm") == "An earlier sheet.\n"
    expect scenarios.read_file("takeout/atlas.json/keep.txt") == "A folder is in the way.\n"
  })
}

test "a takeout that can't save a sheet leaves those before it, and no atlas" with scenarios {
  with_tool(() => {
    scenarios.write_file("takeout/atlas.json", "\{\"key\": [255, 0, 255]}\n")
    scenarios.write_file("takeout/diner.ppm/keep.txt", "A folder is in the way.\n")
    scenarios.write_file("takeout/tip.txt", "a shilling\n")
    refused = run_command("takeout hot dog --seed 2 --scale 1 --key 00ff00")
    expect refused.exit_code == 1 and refused.stdout == "" and refused.stderr.contains("diner.ppm")
    expect takeout_in("takeout") == takeout_names[..8]
    expect scenarios.read_file("takeout/tip.txt") == "a shilling\n"
  })
}

test "a takeout replaces the atlas, and a refused one or an order leaves it alone" with scenarios {
  with_tool(() => {
    green = "takeout peas and carrots --seed 11 --scale 1 --key 00ff00"
    expect run_command("{green} --out fresh").exit_code == 0
    expect run_command("takeout hot dog --seed 2 --scale 1").exit_code == 0
    expect run_command(green).exit_code == 0
    expect saved("takeout/atlas.json").contains(`"key":[0,255,0],`)

    expect run_command("takeout keys and parrots --seed 11").exit_code == 2
    expect run_command("takeout hot dog --key green").exit_code == 2
    expect run_command("order hot dog --seed 2 --scale 1 --out takeout").exit_code == 0
    expect takeouts_differ_in("takeout", "fresh") == []
  })
}

test "a takeout's printed seed orders it again, in place of an earlier one" with scenarios {
  with_tool(() => {
    expect run_command("takeout --seed 1").exit_code == 0
    expect saved("takeout/table.ppm").starts_with("P6\n512 192\n255\n")  // The usual scale is 2.
    scenarios.write_file("takeout/tip.txt", "a shilling")
    first = run_command("takeout --scale 1 --out fresh")
    expect run_command("takeout --seed {printed_seed(first.stdout)} --scale 1") == first
    expect takeouts_differ_in("takeout", "fresh") == []
    expect scenarios.read_file("takeout/tip.txt") == "a shilling"
  })
}

test "a takeout's dignity changes the waiter and his cover, and no other sheet" with scenarios {
  with_tool(() => {
    expect run_command("takeout --seed 5 --scale 1 --dignity impeccable --out sober").exit_code == 0
    expect run_command("takeout --seed 5 --scale 1 --dignity tipsy").exit_code == 0
    expect takeouts_differ_in("takeout", "sober")
      == ["waiter.ppm", "cloche.ppm", "unveiled.ppm", "atlas.json"]
  })
}

test "an order neither takes a key nor offers one" with scenarios {
  with_tool(() => {
    refused = run_command("order hot dog --seed 2 --key 00ff00")
    expect refused.exit_code == 2 and refused.stdout == "" and refused.stderr.contains("--key")
    expect saved_names() == []
    expect not run_command("order --help").stdout.contains("--key")
    expect run_command("takeout --help").stdout.contains("--key COLOR")
  })
}

// The sheets of `takeout peas and carrots --seed 11 --scale 1`, from before there was a choice of
// key.
const usual_fingerprints =
  "89e6d893 a7e90ac5 8d84f6d3 4fdb3b46 6a4ca1da 38c5b75b 949612b9 835568ba f7e357f3 b4fb6c3b"

fn sheet_fingerprints() -> Text {
  takeout_names[..10].map(name => crc.crc32(0, saved("takeout/{name}")).hex(8)).join(" ")
}

test "on magenta, a takeout's sheets are what they always were" with scenarios {
  option = each("", "--key ff00ff")
  with_tool(() => {
    expect run_command("takeout peas and carrots --seed 11 --scale 1 {option}").exit_code == 0
    expect sheet_fingerprints() == usual_fingerprints
    expect saved("takeout/atlas.json").contains(`"key":[255,0,255],`)
  })
}

// The rule doesn't cover power cuts.
test "whatever fails or kills a takeout, any atlas is true of the sheets beside it" with scenarios {
  with_tool(() => {
    for name in takeout_names { scenarios.write_file("takeout/{name}", "earlier") }
    scenarios.write_file("takeout/tip.txt", "a shilling")
    served = simulate(except: [:power_loss], () => {
      run_command("takeout peas and carrots --seed 11 --scale 1")
    })

    replaced = takeout_names[..10].filter(name => saved("takeout/{name}") != "earlier".bytes)
    match scenarios.read_file("takeout/atlas.json") {
      none => expect served.exit_code != 0
      some(text) if text == "earlier" => expect served.exit_code != 0 and replaced == []
      some(text) => {
        expect text.contains(`"seed":"11",`) and text.ends_with("]]]}\n")
        expect sheet_fingerprints() == usual_fingerprints
      }
    }

    expect scenarios.read_file("takeout/tip.txt") == "a shilling"
  })
}
