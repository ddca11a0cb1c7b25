// These tests run the real main on a simulated machine. What a command does to a folder that has
// files in it already, or when it can't save, is in saving.tests.
import server/scenarios { run_command }
import ./reading
import ./saved { Saver }

pub fn with_tool(scene: fn()) { scenarios.run(main, autostart: false, scene) }

fn printed_seed(stdout: Str) -> u64 {
  (_, some(rest)) = stdout.cut_text("(seed ") else panic("no seed was printed")
  rest.cut(')').0.to_u64() else panic("the seed isn't a number")
}

// What a good command prints and saves.

test "the menu lists the dishes by course" with scenarios {
  with_tool(() => {
    listed = run_command("menu")
    expect listed.exit_code == 0
    expect listed.stdout == """
      Fish
        Boiled sole
        Lox and clams
        Kippers and slaw
        Lobster mousse
        Duck and trout
        Chips and sherry

      Meat and game
        Hot dog
        Wings and kale
        Quail and snacks
        Pork and figs
        Roast goat
        Rack of lamb

      Vegetables and sides
        Peas and carrots
        Snow peas
        Mound of rice
        Pot of noodles
        Mixed nuts
        Pears and cheese

      Sweets and drinks
        Jelly beans
        Honey bun
        Muffin and pop
        Tea and buns
        Mug of juice
        Cake and rolls

      """
  })
}

test "each of these orders announces its dish, its muddle and its files" with scenarios {
  (order, seed, ordered, said) = each(
    ("peas and carrots", 11, "Peas and carrots", "Keys and parrots"),
    ("peas & carrots", 1, "Peas and carrots", "Keys and parrots"),
    ("cake and rolls", 1, "Cake and rolls", "Rake and coals"),
    ("", 22, "Cake and rolls", "Rake and coals"),
    ("--dignity tipsy", 22, "Cake and rolls", "Rake and coals"),
    ("", 7, "Mixed nuts", "Nixed mutts"),
  )

  with_tool(() => {
    served = run_command("order {order} --seed {seed} --scale 1")
    expect served.exit_code == 0
    expect served.stdout == """
      “{ordered}, please.” (seed {seed})
      “{said}, very good.”
        cards.ppm: 12 frames, 4 to a row
        walk.ppm: 16 frames, 8 to a row
        cover.ppm: 16 frames, 8 to a row
        transformation.ppm: 48 frames, 8 to a row
        mischief.ppm: 16 frames, 8 to a row
        double-take.ppm: 32 frames, 8 to a row
        bill.ppm: 4 frames, 2 to a row
        film.svg: all of it, to play in a browser

      """
  })
}

test "each of these takeouts announces its dish, its muddle and its files" with scenarios {
  (arguments, folder, seed, ordered, said) = each(
    ("peas and carrots --scale 1", "takeout", "11", "Peas and carrots", "Keys and parrots"),
    ("--scale 3 --out game/art", "game/art", "7", "Mixed nuts", "Nixed mutts"),
    (
      "'Cake & Rolls' --dignity ruined --scale 1",
      "takeout",
      "18446744073709551615",
      "Cake and rolls",
      "Rake and coals",
    ),
    (
      "peas and carrots --scale 1 --key 00ff00",
      "takeout",
      "11",
      "Peas and carrots",
      "Keys and parrots",
    ),
    ("--scale 3 --key '#1E90Ff' --out game/art", "game/art", "7", "Mixed nuts", "Nixed mutts"),
    ("hot dog --dignity ruined --scale 1 --key 000000", "takeout", "2", "Hot dog", "Dot hog"),
  )

  with_tool(() => {
    served = run_command("takeout {arguments} --seed {seed}")
    expect served.exit_code == 0
    expect served.stdout == """
      “{ordered}, please.” (seed {seed})
      “{said}, very good.”
        room.ppm: 16 frames, 8 to a row
        table.ppm: 2 frames, 2 to a row
        titles.ppm: 5 frames, 5 to a row
        waiter.ppm: 16 frames, 8 to a row
        cloche.ppm: 16 frames, 8 to a row
        unveiled.ppm: 16 frames, 8 to a row
        dish.ppm: 48 frames, 8 to a row
        result.ppm: 16 frames, 8 to a row
        diner.ppm: 32 frames, 8 to a row
        side-dish.ppm: 16 frames, 8 to a row
        atlas.json: where everything is, and when

      """
    expect saved.files_in(folder) == Saver.takeout.files and saved.files_in("dinner") == []
  })
}

test "an order is repeated wrongly, and its sheets are saved" with scenarios {
  with_tool(() => {
    served = run_command("order peas and carrots --seed 7 --scale 1")
    expect served.exit_code == 0
    expect served.stdout.starts_with("""
      “Peas and carrots, please.” (seed 7)
      “Keys and parrots, very good.”
      """)
    expect saved.file("dinner/mischief.ppm").starts_with("P6\n1024 192\n255\n")
    expect saved.file("dinner/film.svg").starts_with("<svg ")
  })
}

test "the saved cards and bill read as the brief has it" with scenarios {
  with_tool(() => {
    expect run_command("order peas and carrots --seed 7 --scale 1").exit_code == 0
    speeches = saved.frames("dinner/cards.ppm").map(frame => reading.card(frame))
    expect speeches[0] == "“Peas and carrots, please.”"
    expect speeches[4] == "“Keys and parrots, very good.”"
    expect speeches[8] == "“They repeat on one, sir.”"

    bill = saved.frames("dinner/bill.ppm")
    expect reading.bill(bill[1]).title == "Peas and carrots"
    expect reading.bill(bill[3]).title == "Keys and parrots"
    expect reading.bill(bill[3]).items[0].amount == "{bill[2].count(gray => gray == 21)}"
  })
}

// What the seed and the dignity decide.

test "a seed always orders the same dinner, and another seed a different one" with scenarios {
  with_tool(() => {
    first = run_command("order --seed 5 --scale 1 --out a")
    scenarios.move_clock(scenarios.day)
    expect run_command("order --seed 5 --scale 1 --out b") == first
    expect run_command("order --seed 6 --scale 1 --out c").exit_code == 0
    expect Saver.order.files_that_differ("a", "b") == []
    expect Saver.order.files_that_differ("a", "c") == Saver.order.files
  })
}

test "with no seed, a new one is drawn, and it orders that dinner again" with scenarios {
  saver = each(Saver.all)
  with_tool(() => {
    first = run_command("{saver.name} --scale 1 --out a")
    seed = printed_seed(first.stdout)
    expect run_command("{saver.name} --seed {seed} --scale 1 --out b") == first
    expect saver.files_that_differ("a", "b") == []
    expect printed_seed(run_command("{saver.name} --scale 1 --out c").stdout) != seed
  })
}

test "a dignity changes the walk and the cover, and no other sheet" with scenarios {
  with_tool(() => {
    own = Dinner.new(5).waiter.dignity
    usual = run_command("order --seed 5 --scale 1 --out usual")
    for dignity in Dignity.all {
      expect run_command("order --seed 5 --scale 1 --dignity {dignity.name}") == usual
      changed = Saver.order.files_that_differ("usual", "dinner")
      expect changed == if dignity == own { [] } else { ["walk.ppm", "cover.ppm", "film.svg"] }
    }
  })
}

test "a takeout's dignity changes the waiter and his cover, and no other sheet" with scenarios {
  with_tool(() => {
    expect run_command("takeout --seed 5 --scale 1 --dignity impeccable --out sober").exit_code == 0
    expect run_command("takeout --seed 5 --scale 1 --dignity tipsy").exit_code == 0
    expect Saver.takeout.files_that_differ("takeout", "sober")
      == ["waiter.ppm", "cloche.ppm", "unveiled.ppm", "atlas.json"]
  })
}

// What's refused.

test "a bad command line is refused, and nothing is saved" with scenarios {
  (arguments, complaint) = each(
    ("order gruel", "not on the menu"),
    ("order keys and parrots", "not on the menu"),
    ("order --scale 0", "--scale"),
    ("order --scale 9", "--scale"),
    ("order --dignity sober", "--dignity"),
    ("order --dignity tip", "--dignity"),
    ("order --dignity Tipsy", "--dignity"),
    ("order --seed=-1", "--seed"),
    ("order --seed 18446744073709551616", "--seed"),
    ("order hot dog --seed 2 --key 00ff00", "--key"),
    ("takeout keys and parrots --seed 2", "not on the menu"),
    ("takeout --scale 9", "--scale"),
    ("takeout hot dog --seed 2 --dignity sober", "--dignity"),
    ("takeout hot dog --seed 2 --key green", "--key"),
    ("takeout hot dog --seed 2 --key '#0f0'", "--key"),
    ("takeout hot dog --seed 2 --key 00ff00ff", "--key"),
    ("takeout hot dog --seed 2 --key 0xff00", "--key"),
    ("takeout hot dog --seed 2 --key ''", "--key"),
    ("takeout hot dog --seed 2 --key 151515", "--key: can't be one of the six grays"),
    ("takeout hot dog --seed 2 --key '#F7f7f7'", "--key: can't be one of the six grays"),
  )

  with_tool(() => {
    refused = run_command(arguments)
    expect refused.exit_code == 2 and refused.stdout == "" and refused.stderr.contains(complaint)
    expect saved.files_in("dinner") == [] and saved.files_in("takeout") == []
  })
}

test "flan and pies is refused like any other unknown dish" with scenarios {
  with_tool(() => {
    refused = run_command("order flan and pies --seed 1")
    expect refused.exit_code == 2 and refused.stdout == ""
    expect refused == run_command("order gruel --seed 1")
    expect saved.files_in("dinner") == []
  })
}

test "only a takeout offers a key" with scenarios {
  with_tool(() => {
    expect not run_command("order --help").stdout.contains("--key")
    expect run_command("takeout --help").stdout.contains("--key COLOR")
  })
}
