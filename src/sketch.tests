import ./drawing { blob, block, disc, group, line, polygon, rod }

// Shows the top left corner of the stage, with a digit for each shade.
fn corner(art: Drawing, columns: Size, rows: Size) -> Text {
  var picture = List.filled(rows, List<Text>.filled(columns, "."))
  for dab in sketch(art) {
    picture[stage.row(dab.cell)][stage.column(dab.cell)] = "{Int(dab.shade)}"
  }

  picture.map(row => row.join("")).join(" ")
}

test "a shape gets an outline and a shadow" {
  expect corner(block(1, 1, 4, 4, :pearl), 6, 6) == ".0000. 055540 055540 055540 044440 .0000."
}

test "a flat shape gets neither" {
  expect corner(disc(2, 2, 2, :slate).flat(), 5, 5) == ".222. 22222 22222 22222 .222."
}

test "a joined shape has no line against its neighbor" {
  left = block(1, 1, 2, 1, :pearl)
  right = block(3, 1, 4, 1, :slate)
  expect corner(group([left, right]), 6, 3) == ".0000. 050220 .0000."
  expect corner(group([left, right.joined()]), 6, 3) == ".0000. 055220 .0000."
}

test "lines are one pixel wide, and rods as wide as asked" {
  expect corner(line("0,0 2,2"), 3, 3) == "0.. .0. ..0"
  expect corner(rod("1,1 3,1", 3, :coal).flat(), 5, 3) == "11111 11111 11111"
}

test "what's off the stage is left out" {
  expect sketch(block(-9, -9, 200, 200, :pearl)).size == stage.area
  expect sketch(disc(-20, 5, 4, :pearl)).is_empty()
}

test "a full turn or two reflections change nothing" {
  art = group([blob("-9,0 0,-7.5 12,3", :silver), polygon("0,0 5.5,9 -4,6", :slate)])
  expect sketch(art.turned(360).at(40, 40)) == sketch(art.at(40, 40))
  expect sketch(art.mirrored().mirrored().at(40, 40)) == sketch(art.at(40, 40))
}
