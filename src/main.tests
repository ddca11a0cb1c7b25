// These tests run the real main on a simulated machine.
import server/scenarios { run_command }

fn with_tool(scene: fn()) { scenarios.run(main, autostart: false, scene) }

test "the menu lists the dishes by course" with scenarios {
  with_tool(() => {
    listed = run_command("menu")
    expect listed.exit_code == 0
    expect listed.stdout.starts_with("Fish\n  Boiled sole\n")
  })
}

test "an order is repeated wrongly, and its sheets are saved" with scenarios {
  with_tool(() => {
    served = run_command("order peas and carrots --seed 7 --scale 1")
    expect served.exit_code == 0
    expect served.stdout.starts_with("""
      “Peas and carrots, please.” (seed 7)
      “Keys and parrots, very good.”
      """)
    expect saved("dinner/mischief.ppm").starts_with("P6\n1024 192\n255\n")
    expect saved("dinner/film.svg").starts_with("<svg ")
  })
}

fn saved(path: Str) -> List<u8> {
  scenarios.read_file_bytes(path) else panic("it wasn't saved")
}

test "a seed always orders the same dinner, and another seed a different one" with scenarios {
  with_tool(() => {
    first = run_command("order --seed 5 --scale 1 --out a")
    expect run_command("order --seed 5 --scale 1 --out b") == first
    expect run_command("order --seed 6 --scale 1 --out c").exit_code == 0
    expect saved("a/mischief.ppm") == saved("b/mischief.ppm")
    expect saved("a/mischief.ppm") != saved("c/mischief.ppm")
  })
}

test "a bad order is refused, and nothing is saved" with scenarios {
  with_tool(() => {
    for arguments in ["order gruel", "order --scale 0", "order --scale 9", "order --seed=-1"] {
      expect run_command(arguments).exit_code == 2
    }

    expect run_command("order gruel").stderr.contains("not on the menu")
    expect scenarios.read_file_bytes("dinner/mischief.ppm") is none
  })
}

test "a folder that can't be made is reported" with scenarios {
  with_tool(() => {
    scenarios.write_file("taken", "a file")
    refused = run_command("order --out taken")
    expect refused.exit_code == 1 and refused.stderr.contains("taken")
  })
}
