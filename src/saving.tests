// What a command does to a folder that has files in it already, and when it can't save.
import server/scenarios { run_command }
import ./approved
import ./main { with_tool }
import ./saved { Saver }

// Replacing an earlier dinner, and failing to.

test "a dinner replaces an earlier one's files, and leaves others alone" with scenarios {
  // The usual scale is 2.
  (saver, sheet, header) = each(
    (Saver.order, "bill.ppm", "P6\n512 384\n255\n"),
    (Saver.takeout, "table.ppm", "P6\n512 192\n255\n"),
  )

  with_tool(() => {
    expect run_command("{saver.name} --seed 1").exit_code == 0
    expect saved.file("{saver.folder}/{sheet}").starts_with(header)
    scenarios.write_file("{saver.folder}/tip.txt", "a shilling")
    fresh = run_command("{saver.name} --seed 2 --scale 1 --out fresh")
    expect fresh.exit_code == 0 and run_command("{saver.name} --seed 2 --scale 1") == fresh
    expect saver.files_that_differ(saver.folder, "fresh") == []
    expect scenarios.read_file("{saver.folder}/tip.txt") == "a shilling"
  })
}

test "a folder that can't be made is reported, and the file in its way stays" with scenarios {
  arguments = each("order --out taken", "takeout --seed 1 --scale 1 --out taken")
  with_tool(() => {
    scenarios.write_file("taken", "A file is in the way.\n")
    refused = run_command(arguments)
    expect refused.exit_code == 1 and refused.stdout == "" and refused.stderr.contains("taken")
    expect scenarios.read_file("taken") == "A file is in the way.\n"
    saved.expect_nothing()
  })
}

test "a file that can't be saved is reported, and the sheets before it stay" with scenarios {
  with_tool(() => {
    scenarios.write_file("dinner/cover.ppm/inside", "This makes cover.ppm a folder.")
    refused = run_command("order --seed 1 --scale 1")
    expect refused.exit_code == 1 and refused.stderr.contains("cover.ppm")
    expect saved.files_in("dinner") == ["cards.ppm", "walk.ppm"]
  })
}

test "an order that fails isn't undone, and ordering again mends the folder" with scenarios {
  with_tool(() => {
    expect run_command("order hot dog --seed 2 --scale 1 --out fresh").exit_code == 0
    expect run_command("order --seed 1 --scale 1").exit_code == 0
    scenarios.remove_file("dinner/mischief.ppm")
    scenarios.write_file("dinner/mischief.ppm/keep.txt", "A folder is in the way.\n")
    refused = run_command("order hot dog --seed 2 --scale 1")
    expect refused.exit_code == 1 and refused.stdout == ""
    expect refused.stderr.contains("mischief.ppm")
    expect saved.file("dinner/cards.ppm") == saved.file("fresh/cards.ppm")
    expect saved.file("dinner/bill.ppm") != saved.file("fresh/bill.ppm")

    scenarios.remove_file("dinner/mischief.ppm/keep.txt")
    _ = scenarios.main_host().edit_disk(disk => disk.folders.swap_remove("dinner/mischief.ppm"))
    expect run_command("order hot dog --seed 2 --scale 1").exit_code == 0
    expect Saver.order.files_that_differ("dinner", "fresh") == []
  })
}

// An atlas is true of the sheets beside it, however its takeout ends.

test "a takeout replaces the atlas, and a refused one or an order leaves it alone" with scenarios {
  with_tool(() => {
    green = "takeout peas and carrots --seed 11 --scale 1 --key 00ff00"
    expect run_command("{green} --out fresh").exit_code == 0
    expect run_command("takeout hot dog --seed 2 --scale 1").exit_code == 0
    expect run_command(green).exit_code == 0
    expect saved.file("takeout/atlas.json").contains(`"key":[0,255,0],`)

    expect run_command("takeout keys and parrots --seed 11").exit_code == 2
    expect run_command("takeout hot dog --key green").exit_code == 2
    expect run_command("order hot dog --seed 2 --scale 1 --out takeout").exit_code == 0
    expect Saver.takeout.files_that_differ("takeout", "fresh") == []
  })
}

test "if the earlier atlas can't be got out of the way, no sheet is changed" with scenarios {
  with_tool(() => {
    scenarios.write_file("takeout/atlas.json/keep.txt", "A folder is in the way.\n")
    scenarios.write_file("takeout/room.ppm", "An earlier sheet.\n")
    refused = run_command("takeout hot dog --seed 2 --scale 1")
    expect refused.exit_code == 1 and refused.stdout == "" and refused.stderr.contains("atlas.json")
    expect saved.files_in("takeout") == ["room.ppm"]
    expect scenarios.read_file("takeout/room.ppm") == "An earlier sheet.\n"
    expect scenarios.read_file("takeout/atlas.json/keep.txt") == "A folder is in the way.\n"
  })
}

test "a takeout that can't save a sheet leaves those before it, and no atlas" with scenarios {
  with_tool(() => {
    scenarios.write_file("takeout/atlas.json", "\{\"key\": [255, 0, 255]}\n")
    scenarios.write_file("takeout/diner.ppm/keep.txt", "A folder is in the way.\n")
    scenarios.write_file("takeout/tip.txt", "a shilling\n")
    refused = run_command("takeout hot dog --seed 2 --scale 1 --key 00ff00")
    expect refused.exit_code == 1 and refused.stdout == "" and refused.stderr.contains("diner.ppm")
    expect saved.files_in("takeout") == Saver.takeout.files[..8]
    expect scenarios.read_file("takeout/tip.txt") == "a shilling\n"
  })
}

// The rule doesn't cover power cuts.
test "whatever fails or kills a takeout, any atlas is true of the sheets beside it" with scenarios {
  with_tool(() => {
    for name in Saver.takeout.files { scenarios.write_file("takeout/{name}", "earlier") }
    scenarios.write_file("takeout/tip.txt", "a shilling")
    served = simulate(except: [:power_loss], () => {
      run_command("takeout peas and carrots --seed 11 --scale 1")
    })

    replaced =
      Saver.takeout.sheets().filter(name => saved.file("takeout/{name}") != "earlier".bytes)
    match scenarios.read_file("takeout/atlas.json") {
      none => expect served.exit_code != 0
      some(text) if text == "earlier" => expect served.exit_code != 0 and replaced == []
      some(text) => {
        expect text.contains(`"seed":"11",`) and text.ends_with("]]]}\n")
        approved.expect_takeout()
      }
    }

    expect scenarios.read_file("takeout/tip.txt") == "a shilling"
  })
}
