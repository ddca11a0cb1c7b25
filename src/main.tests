// These tests run the real main on a simulated machine. What a command does to a folder that has
// files in it already, or when it can't save, is in saving.tests.
import server/scenarios { run_command }
import ./reading
import ./saved { Saver }

pub fn with_tool(scene: fn()) { scenarios.run(main, autostart: false, scene) }

fn printed_seed(stdout: Str) -> u64 {
  (_, some(rest)) = stdout.cut_text("(seed ") else panic("no seed was printed")
  rest.cut(')').0.to_u64() else panic("the seed isn't a number")
}

// What a good command prints and saves.

test "the menu lists the dishes by course" with scenarios {
  with_tool(() => {
    listed = run_command("menu")
    expect listed.exit_code == 0
    expect listed.stdout == """
      Fish
        Boiled sole
        Lox and clams
        Kippers and slaw
        Lobster mousse
        Duck and trout
        Chips and sherry

      Meat and game
        Hot dog
        Wings and kale
        Quail and snacks
        Pork and figs
        Roast goat
        Rack of lamb

      Vegetables and sides
        Peas and carrots
        Snow peas
        Mound of rice
        Pot of noodles
        Mixed nuts
        Pears and cheese

      Sweets and drinks
        Jelly beans
        Honey bun
        Muffin and pop
        Tea and buns
        Mug of juice
        Cake and rolls

      """
  })
}

test "each command's help lists its options, and only a takeout's offers a key" with scenarios {
  shared_options = """
      -s, --seed N      decides the plating, the faces and the waiter's dignity (default: a new one)
      -o, --out FOLDER  the folder for the sheets (default: dinner, or takeout for a takeout)
      --scale N         how many times to enlarge each pixel (1 to 8) (2 by default)
      --dignity NAME    how the waiter walks and lifts the cover (default: as the seed decides) (one of impeccable, flustered, tipsy, ruined)
    """

  with_tool(() => {
    (order_help, takeout_help) = (run_command("order --help"), run_command("takeout --help"))
    expect order_help.exit_code == 0 and order_help.stdout == """
      usage: waiter order [options] [DISH...]
      order a dish, or name none and let the seed choose
      {shared_options}
        -h, --help

      """
    expect takeout_help.exit_code == 0 and takeout_help.stdout == """
      usage: waiter takeout [options] [DISH...]
      order a dish as cut-out sprites, with an atlas for a game
      {shared_options}
        --key COLOR       the cut-outs' see-through color, as six hex digits (ff00ff by default)
        -h, --help

      """
    saved.expect_nothing()
  })
}

test "each of these orders announces its dish, its muddle and its files" with scenarios {
  (arguments, folder, seed, ordered, said) = each(
    (
      "peas and carrots --seed 11 --scale 1",
      "dinner",
      "11",
      "Peas and carrots",
      "Keys and parrots",
    ),
    ("peas & carrots --seed 1 --scale 1", "dinner", "1", "Peas and carrots", "Keys and parrots"),
    ("cake and rolls --seed 1 --scale 1", "dinner", "1", "Cake and rolls", "Rake and coals"),
    ("--seed 22 --scale 1", "dinner", "22", "Cake and rolls", "Rake and coals"),
    ("--dignity tipsy --seed 22 --scale 1", "dinner", "22", "Cake and rolls", "Rake and coals"),
    ("--seed 7 --scale 1", "dinner", "7", "Mixed nuts", "Nixed mutts"),
    (
      "Lox&Clams -s 18446744073709551615 -o x --scale=1",
      "x",
      "18446744073709551615",
      "Lox and clams",
      "Clocks and lambs",
    ),
  )

  with_tool(() => {
    served = run_command("order {arguments}")
    expect served.exit_code == 0
    expect served.stdout == """
      “{ordered}, please.” (seed {seed})
      “{said}, very good.”
        cards.ppm: 12 frames, 4 to a row
        walk.ppm: 16 frames, 8 to a row
        cover.ppm: 16 frames, 8 to a row
        transformation.ppm: 48 frames, 8 to a row
        mischief.ppm: 16 frames, 8 to a row
        double-take.ppm: 32 frames, 8 to a row
        bill.ppm: 4 frames, 2 to a row
        film.svg: all of it, to play in a browser

      """
    expect saved.files_in(folder) == Saver.order.files
  })
}

test "each of these takeouts announces its dish, its muddle and its files" with scenarios {
  (arguments, folder, seed, ordered, said) = each(
    ("peas and carrots --scale 1", "takeout", "11", "Peas and carrots", "Keys and parrots"),
    ("--scale 3 --out game/art", "game/art", "7", "Mixed nuts", "Nixed mutts"),
    (
      "'Cake & Rolls' --dignity ruined --scale 1",
      "takeout",
      "18446744073709551615",
      "Cake and rolls",
      "Rake and coals",
    ),
    (
      "peas and carrots --scale 1 --key 00ff00",
      "takeout",
      "11",
      "Peas and carrots",
      "Keys and parrots",
    ),
    ("--scale 3 --key '#1E90Ff' --out game/art", "game/art", "7", "Mixed nuts", "Nixed mutts"),
    ("hot dog --dignity ruined --scale 1 --key 000000", "takeout", "2", "Hot dog", "Dot hog"),
    ("snow-PEAS --scale 1 --key 303030", "takeout", "0", "Snow peas", "Poe sneeze"),
  )

  with_tool(() => {
    served = run_command("takeout {arguments} --seed {seed}")
    expect served.exit_code == 0
    expect served.stdout == """
      “{ordered}, please.” (seed {seed})
      “{said}, very good.”
        room.ppm: 16 frames, 8 to a row
        table.ppm: 2 frames, 2 to a row
        titles.ppm: 5 frames, 5 to a row
        waiter.ppm: 16 frames, 8 to a row
        cloche.ppm: 16 frames, 8 to a row
        unveiled.ppm: 16 frames, 8 to a row
        dish.ppm: 48 frames, 8 to a row
        result.ppm: 16 frames, 8 to a row
        diner.ppm: 32 frames, 8 to a row
        side-dish.ppm: 16 frames, 8 to a row
        atlas.json: where everything is, and when

      """
    expect saved.files_in(folder) == Saver.takeout.files and saved.files_in("dinner") == []
  })
}

test "an order is repeated wrongly, and its sheets are saved" with scenarios {
  with_tool(() => {
    served = run_command("order peas and carrots --seed 7 --scale 1")
    expect served.exit_code == 0
    expect served.stdout.starts_with("""
      “Peas and carrots, please.” (seed 7)
      “Keys and parrots, very good.”
      """)
    expect saved.file("dinner/mischief.ppm").starts_with("P6\n1024 192\n255\n")
    expect saved.file("dinner/film.svg").starts_with("<svg ")
  })
}

test "the saved cards and bill read as the brief has it" with scenarios {
  with_tool(() => {
    expect run_command("order peas and carrots --seed 7 --scale 1").exit_code == 0
    speeches = saved.frames("dinner/cards.ppm").map(frame => reading.card(frame))
    expect speeches[0] == "“Peas and carrots, please.”"
    expect speeches[4] == "“Keys and parrots, very good.”"
    expect speeches[8] == "“They repeat on one, sir.”"

    bill = saved.frames("dinner/bill.ppm")
    expect reading.bill(bill[1]).title == "Peas and carrots"
    expect reading.bill(bill[3]).title == "Keys and parrots"
    expect reading.bill(bill[3]).items[0].amount == "{bill[2].count(gray => gray == 21)}"
  })
}

test "a gray of the scenery's can be the key, and goes in the atlas" with scenarios {
  with_tool(() => {
    served = run_command("takeout snow-PEAS --seed 0 --scale 1 --key 303030")
    expect served.exit_code == 0 and served.stderr == ""
    expect saved.file("takeout/atlas.json").contains(`"key":[48,48,48],`)
  })
}

// What the seed and the dignity decide.

test "a seed always orders the same dinner, and another seed a different one" with scenarios {
  with_tool(() => {
    first = run_command("order --seed 5 --scale 1 --out a")
    scenarios.move_clock(scenarios.day)
    expect run_command("order --seed 5 --scale 1 --out b") == first
    expect run_command("order --seed 6 --scale 1 --out c").exit_code == 0
    expect Saver.order.files_that_differ("a", "b") == []
    expect Saver.order.files_that_differ("a", "c") == Saver.order.files
  })
}

test "with no seed, a new one is drawn, and it orders that dinner again" with scenarios {
  saver = each(Saver.all)
  with_tool(() => {
    first = run_command("{saver.name} --scale 1 --out a")
    seed = printed_seed(first.stdout)
    expect run_command("{saver.name} --seed {seed} --scale 1 --out b") == first
    expect saver.files_that_differ("a", "b") == []
    expect printed_seed(run_command("{saver.name} --scale 1 --out c").stdout) != seed
  })
}

test "a dignity changes the walk and the cover, and no other sheet" with scenarios {
  with_tool(() => {
    own = Dinner.new(5).waiter.dignity
    usual = run_command("order --seed 5 --scale 1 --out usual")
    for dignity in Dignity.all {
      expect run_command("order --seed 5 --scale 1 --dignity {dignity.name}") == usual
      changed = Saver.order.files_that_differ("usual", "dinner")
      expect changed == if dignity == own { [] } else { ["walk.ppm", "cover.ppm", "film.svg"] }
    }
  })
}

test "a takeout's dignity changes the waiter and his cover, and no other sheet" with scenarios {
  with_tool(() => {
    expect run_command("takeout --seed 5 --scale 1 --dignity impeccable --out sober").exit_code == 0
    expect run_command("takeout --seed 5 --scale 1 --dignity tipsy").exit_code == 0
    expect Saver.takeout.files_that_differ("takeout", "sober")
      == ["waiter.ppm", "cloche.ppm", "unveiled.ppm", "atlas.json"]
  })
}

// What's refused.

test "a bad command line is refused, and nothing is saved" with scenarios {
  (arguments, complaint) = each(
    ("order gruel", "not on the menu"),
    ("order keys and parrots", "not on the menu"),
    ("order --scale 0", "--scale"),
    ("order --scale 9", "--scale"),
    ("order hot dog --seed 2 --scale 9", "--scale"),
    ("order --dignity sober", "--dignity"),
    ("order --dignity tip", "--dignity"),
    ("order --dignity Tipsy", "--dignity"),
    ("order --seed=-1", "--seed"),
    ("order --seed 18446744073709551616", "--seed"),
    ("order hot dog --seed 2 --key 00ff00", "--key"),
    ("takeout keys and parrots --seed 2", "not on the menu"),
    ("takeout --scale 9", "--scale"),
    ("takeout hot dog --seed 2 --dignity sober", "--dignity"),
    ("takeout hot dog --seed 2 --key green", "--key"),
    ("takeout hot dog --seed 2 --key '#0f0'", "--key"),
    ("takeout hot dog --seed 2 --key 00ff00ff", "--key"),
    ("takeout hot dog --seed 2 --key 0xff00", "--key"),
    ("takeout hot dog --seed 2 --key ''", "--key"),
    ("takeout hot dog --seed 2 --key 151515", "--key: can't be one of the six grays"),
    ("takeout hot dog --seed 2 --key '#F7f7f7'", "--key: can't be one of the six grays"),
    ("takeout hot dog --seed 2 --key '#CDCDCD'", "--key: can't be one of the six grays"),
  )

  with_tool(() => {
    refused = run_command(arguments)
    expect refused.exit_code == 2 and refused.stdout == "" and refused.stderr.contains(complaint)
    saved.expect_nothing()
  })
}

test "flan and pies is refused like any other unknown dish" with scenarios {
  with_tool(() => {
    refused = run_command("order flan and pies --seed 1")
    expect refused.exit_code == 2 and refused.stdout == ""
    expect refused == run_command("order gruel --seed 1")
    expect saved.files_in("dinner") == []
  })
}
