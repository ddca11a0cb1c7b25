// Meat and game. Each dish as it's ordered is followed by what the waiter says.
import /src/beat { Beat }
import /src/drawing {
  Drawing, blob, block, curve, disc, dots, group, hose, line, oval, polygon, repeated, ring, rod,
  stamped,
}
import /src/lettering { centered }
import /src/shade { Shade }
import ./props { duck, eye, wisp }

pub fn hot_dog() -> Drawing {
  group([
    hose("-27,-24 0,-22 27,-25", 14, :silver),
    hose("-38,-20 -20,-16 20,-16 38,-21", 11, :coal),
    curve("-28,-19 -22,-22 -15,-16 -8,-21 -1,-16 6,-21 13,-16 20,-22 28,-20", :pearl),
    curve("-28,-18 -22,-21 -15,-15 -8,-20 -1,-15 6,-20 13,-15 20,-21 28,-19", :pearl),
    blob("-33,-11 -20,-11 0,-10 20,-11 33,-12 32,-2 18,2 -18,2 -32,-2", :silver),
    stamped(wisp(0, :pearl), "-14,-35 0,-34 14,-36"),
  ])
}

// It shakes its dots off, and they come straight back.
pub fn dot_hog(beat: Beat) -> Drawing {
  leap = if beat.is_in(6, 14) { beat.plus(-6).hop(2) } else { 0 }
  spots = stamped(disc(0, 0, 3, :coal).flat(), "-24,-1 -18,-10 -15,6 -10,-2 -7,-12 -3,7 1,-3")
  group([
    pig(beat, :pearl).scaled(1.75).at(-3, 2 - 3 * beat.hop(4)),
    spots.scaled(1 + leap / 3).at(-3, -23 - 3 * beat.hop(4) - 26 * leap),
  ])
}

fn pig(beat: Beat, shade: Shade) -> Drawing {
  trotter = group([rod("0,-6 0,-1", 3.5, shade), block(-1, 0, 1, 0, :coal)])
  group([
    curve("-15,-15 -19,-16 -21,-19 -19,-21 -18,-18 -22,-15").at(0, beat.wave(4)),
    stamped(trotter, "-6,-1 9,-1").at(-beat.wave(4), 0),
    stamped(trotter, "-10,0 5,0").at(beat.wave(4), 0),
    oval(-2, -14, 14, 10, shade),
    polygon("13,-21 18,-27 19,-19", :pewter),
    disc(13, -15, 7.4, shade).joined(),
    polygon("6,-20 7,-27 13,-22", :pewter),
    oval(20, -14, 3, 3, :silver),
    line("19,-15 19,-14"),
    line("21,-15 21,-14"),
    oval(14, -17, 0.4, 1, :ink).flat(),
    curve("12,-12 14,-10 17,-10"),
  ])
}

pub fn wings_and_kale() -> Drawing {
  wing = group([
    group([rod("-12,2 -21,6", 3, :pearl), stamped(disc(0, 0, 2, :pearl), "-23,5 -21,9").joined()]),
    polygon("13,3 25,-5 21,3 14,8", :pewter),
    blob("-1,-10 6,-9 16,3 13,8 4,2", :pewter),
    blob("-15,2 -9,-6 0,-12 6,-7 1,2 -11,5", :pewter),
    dots("-6,-2 -2,-6 0,-2 9,-1 12,3", :coal),
  ])

  leaf = group([
    rod("0,0 0,-10", 2, :silver),
    stamped(
      disc(0, 0, 4, :slate),
      "0,-36 -5,-32 5,-32 -8,-25 8,-25 -7,-18 7,-18 -3,-12 3,-12 0,-22 0,-28",
    ).joined(),
    line("0,-8 0,-33", :silver),
    stamped(line("-5,-4 0,0 5,-4", :silver), "0,-14 0,-21 0,-27"),
  ])

  group([
    leaf.turned(-10).at(22, -3),
    leaf.turned(26).at(22, 2),
    wing.turned(-8).at(-20, -23),
    wing.at(-18, -4),
  ])
}

pub fn kings_and_whale(beat: Beat) -> Drawing {
  spout = 6 + 7 * beat.hop()
  whale = group([
    blob("0,0 -8,-5 -9,-10 0,-6 8,-11 7,-4", :slate).turned(20 * beat.wave(2)).at(24, -21),
    blob("-27,-8 -25,-20 -10,-24 6,-18 18,-13 22,-23 26,-21 22,-5 6,2 -18,1", :slate).joined(),
    blob("-25,-6 -10,-5 6,-3 2,1 -18,0", :silver).flat(),
    curve("-27,-8 -18,-6 -9,-7 -7,-10"),
    eye(-12, -14, -1),
    blob("-2,-7 7,-4 7,2", :slate),
  ])

  water = group([
    rod("0,0 0,{-spout}", 3, :pearl),
    hose("0,{3 - spout} 4,{-spout} 8,{2 - spout}", 2, :pearl).with_mirror_image(),
  ]).joined()

  group([
    water.at(6, -22),
    whale.at(19, 2),
    king(:coal, 40 * beat.wave(2)).scaled(0.78).turned(12 * beat.wave()).at(6, -24 - spout),
    king(:pewter, 30 * beat.wave(4)).scaled(1.15).at(-33, 2 - 3 * beat.hop(2)),
  ])
}

fn king(robe: Shade, wave: F64) -> Drawing {
  group([
    group([rod("0,0 4,-15", 2, :silver), disc(4, -17, 2, :pearl)]).turned(wave + 20).at(6, -10),
    polygon("-6,-19 6,-19 10,0 -10,0", robe),
    rod("-9,-1 9,-1", 3, :pearl),
    dots("-6,-1 0,-1 6,-1"),
    disc(0, -23, 5, :silver),
    polygon("-5,-21 0,-20 5,-21 4,-15 0,-11 -4,-15", :pearl),
    dots("-2,-24 2,-24 0,-18"),
    polygon("-5,-28 -7,-36 -3,-31 0,-37 3,-31 7,-36 5,-28", :pearl),
  ])
}

pub fn quail_and_snacks() -> Drawing {
  quail = group([
    stamped(line("0,-5 0,1 3,1"), "-2,0 3,0"),
    polygon("-10,-18 -21,-20 -12,-9", :slate),
    polygon("14,-29 19,-26 14,-24", :coal),
    group([oval(0, -14, 13, 10, :pewter), disc(9, -26, 6, :pewter).joined()]),
    blob("-11,-17 -1,-19 4,-13 -2,-9", :slate),
    dots("-6,-15 -3,-16 -2,-12 1,-14 7,-14 9,-17 8,-10 4,-8", :pearl),
    dots("10,-28 12,-28 11,-27 10,-26 12,-26"),
    group([curve("8,-32 8,-37 11,-39"), oval(13, -38, 2, 2, :ink).flat()]),
  ])

  popcorn = group([
    stamped(disc(0, 0, 3, :pearl), "-3,-31 4,-32 -8,-26 9,-26 -2,-25 3,-25"),
    polygon("-10,-22 10,-22 7,0 -7,0", :pearl),
    repeated(3, i => rod("{6 * i - 6},-21 {4.4 * i - 4.4},-1", 2, :slate).flat()),
  ])

  pretzel = hose("-7,6 3,-4 8,-7 12,-2 8,6 0,8 -8,6 -12,-2 -8,-7 -3,-4 7,6", 3, :slate)
  group([quail.at(-21, 0), popcorn.at(30, -7), pretzel.at(12, 0)])
}

pub fn snail_and_quacks(beat: Beat) -> Drawing {
  // Each quack sends its eyes back in.
  is_quacking = beat.is_in(0, 5) or beat.is_in(8, 13)
  stalk = if is_quacking { 5.0 } else { 11 }
  snail = group([
    group([line("13,-16 11,{-16 - stalk}"), line("17,-16 20,{-16 - stalk}")]),
    stamped(group([disc(0, 0, 1.4, :pearl), dots("0,0")]), "11,-17 20,-17").at(0, -stalk),
    blob("-20,1 -8,-5 8,-6 11,-15 17,-17 19,-10 15,1", :silver),
    curve("14,-10 16,-9 18,-10"),
    disc(-3, -15, 12, :pewter),
    curve("-3,-15 -1,-17 1,-14 -3,-10 -8,-15 -3,-22 5,-17 4,-8 -3,-4"),
  ])

  bubble = group([oval(0, 0, 24, 7, :pearl), polygon("2,5 6,13 9,5", :pearl).joined()])
  group([
    snail.at(-30, 0),
    live_duck(if beat.is_in(0, 5) { 22 } else { 0 }).scaled(0.8).at(37, -10),
    live_duck(if beat.is_in(8, 13) { 22 } else { 0 }).scaled(0.9).at(20, 5),
    group([bubble, centered("QUACK!", :ink).at(0, -3)])
      .at(if beat.is_in(0, 5) { 20 } else { 2 }, if beat.is_in(0, 5) { -52 } else { -42 })
      .only_if(is_quacking),
  ])
}

fn live_duck(gape: F64) -> Drawing { group([duck(:pearl, gape), line("9,-27 9,-26")]).mirrored() }

pub fn pork_and_figs() -> Drawing {
  ham = group([
    group([
      rod("14,-16 27,-24", 4, :pearl),
      stamped(disc(0, 0, 3, :pearl), "27,-28 30,-23").joined(),
    ]),
    blob("-14,-28 0,-28 17,-21 19,-15 6,-4 -10,0 -20,-12", :pewter),
    stamped(line("0,-6 6,4", :coal), "-1,-19 5,-18"),
    stamped(line("0,3 10,-4", :coal), "-1,-19 1,-14"),
    oval(0, 0, 9, 14, :pearl).turned(-12).at(-13, -14),
    oval(0, 0, 6, 11, :silver).flat().turned(-12).at(-13, -14),
    disc(-13, -14, 2, :pearl),
  ])

  outline = "0,-21 2,-16 9,-9 8,-2 0,1 -8,-2 -9,-9 -2,-16"
  fig = group([blob(outline, :slate), curve("2,-14 5,-8 4,-2", :coal).with_mirror_image()])
  cut_fig = group([
    blob(outline, :pearl),
    blob("0,-14 5,-7 0,-2 -5,-7", :slate).flat(),
    dots("0,-10 -2,-7 2,-7 0,-5", :pearl),
  ])

  group([ham.at(-21, -1), fig.at(29, -13), fig.turned(14).at(37, 2), cut_fig.at(16, 4)])
}

pub fn fork_and_pigs(beat: Beat) -> Drawing {
  fork = group([
    polygon("-1,-24 1,-24 3,-2 0,1 -3,-2", :pearl),
    stamped(rod("0,-32 0,-48", 2, :pearl), "-6,0 -2,0 2,0 6,0"),
    blob("-7,-34 7,-34 5,-27 0,-23 -5,-27", :pearl).joined(),
  ])

  // The fork prods, and the pig on top jumps.
  group([
    fork.turned(3 + 22 * beat.hop().powi(4)).at(-36, 2),
    pig(beat, :pewter).at(16, 3),
    pig(beat.plus(1), :pearl).mirrored().at(22, -21 - 14 * beat.plus(-2).hop().powi(4)),
  ])
}

pub fn roast_goat() -> Drawing {
  post = rod("0,2 0,-25 -3,-32 0,-25 3,-32", 2, :coal)
  flame = polygon(
    "-22,2 -25,-8 -18,-3 -15,-13 -10,-4 -4,-15 0,-5 7,-14 10,-4 17,-11 18,-3 24,-7 21,2",
    :pearl,
  )
  goat = group([
    polygon("-20,-4 -27,-12 -18,-8", :silver),
    stamped(group([rod("0,0 -1,13", 3, :silver), dots("-2,14 -1,14 0,14")]), "-15,3 -9,3 5,3 11,3"),
    oval(-2, 0, 19, 9, :silver).joined(),
    stamped(line("2,-5 -2,5", :slate), "-11,0 -4,0 3,0"),
    hose("19,-17 16,-24 9,-26 5,-23", 3, :slate),
    polygon("26,-8 31,-7 27,2", :pearl),
    group([rod("12,-3 19,-12", 8, :silver), blob("16,-16 22,-18 33,-11 31,-7 19,-8", :silver)])
      .joined(),
    oval(13, -14, 4, 1.4, :pewter),
    dots("22,-15 24,-15 23,-14 22,-13 24,-13 32,-10"),
  ])

  group([
    stamped(post, "-38,0 38,0"),
    rod("-46,-18 -43,-18 -43,-28 42,-28", 2, :slate),
    flame.at(0, 2),
    rod("-20,6 18,3", 4, :slate),
    rod("-16,2 20,7", 4, :slate),
    goat.at(-1, -29),
  ])
}

pub fn ghost_wrote(beat: Beat) -> Drawing {
  hem = 2 * beat.wave(2)
  ghost = group([
    blob(
      "0,-50 12,-44 15,-28 16,-8 {10 + hem},-10 {5 + hem},-3 {hem},-9 {hem - 7},-2 {hem - 11},-9 -21,-5 -16,-22 -13,-43",
      :pearl,
    ),
    stamped(oval(0, 0, 2, 3, :ink).flat(), "-1,-38 8,-38"),
    oval(4, -29, 2, 2 + beat.hop(2), :ink).flat(),
  ])

  // The pen finishes three lines, and then they fade, as a ghost's would.
  written = 3 * beat.plus(15).ramp()
  (nib_x, nib_y) = (10 + 22 * (written % 1), -27 + 8 * written.floor())
  script = repeated(36, i => {
    line("0,1 1,-1 2,1")
      .at(10 + 2 * (i % 12), -27 + 8 * (i / 12).floor())
      .only_if(i < 12 * written and i % 5 != 4)
  })

  quill = group([blob("2,-5 4,-15 13,-24 11,-12", :slate), line("0,0 9,-17")])
  group([
    block(6, -35, 38, -2, :silver),
    stamped(rod("4,0 40,0", 4, :pewter), "0,-36 0,-1"),
    script,
    ghost.at(-24, -2 + 2 * beat.wave()),
    hose("-11,-25 {nib_x / 2 - 6},{nib_y / 2 - 13} {nib_x},{nib_y - 6}", 4, :pearl),
    quill.at(nib_x, nib_y),
  ]).scaled(0.94)
}

pub fn rack_of_lamb() -> Drawing {
  rib = group([
    rod("0,-18 5,-38", 3, :pearl),
    polygon("2,-38 1,-45 4,-43 6,-46 8,-43 11,-44 8,-37", :pearl),
    blob("-3,-24 4,-23 8,-10 5,0 -5,1 -9,-9", :slate),
  ])

  group([
    repeated(6, i => rib.turned(20 - 6 * i).at(26 - 10 * i, i - 5)),
    oval(-25, -8, 6, 8, :silver).flat(),
    oval(-25, -8, 3, 5, :pewter).flat(),
  ])
}

// All that's left is a poster and a collar, which wanders about as if he were still in it.
pub fn lack_of_ram(beat: Beat) -> Drawing {
  portrait = group([
    hose("3,-8 9,-11 14,-6 12,1 7,0 8,-4", 3, :silver).with_mirror_image(),
    blob("0,-10 5,-7 4,3 2,8 -2,8 -4,3 -5,-7", :pearl),
    dots("-2,-3 -2,-2 2,-3 2,-2 -1,4 1,4 0,5 0,6"),
  ])

  poster = group([
    rod("0,0 0,-10", 3, :slate),
    block(-20, -50, 20, -12, :pewter),
    block(-18, -48, 18, -39, :pearl).flat(),
    centered("LOST", :ink).at(0, -47),
    portrait.at(0, -25),
  ])

  (x, y) = (36 + 7 * beat.wave(), -24 - 12 * beat.hop(2))
  group([
    poster.at(-22, 2),
    hose("13,-8 {x / 2 + 6},{y / 2 + 2} {x - 6},{y}", 1, :silver),
    polygon("10,-14 15,-14 14,3 11,3", :slate),
    group([
      ring(8, 3, :slate).stretched(1, 0.6),
      polygon("-2,1 2,1 5,9 -5,9", :pearl).turned(25 * beat.wave(4)).at(0, 5),
      centered("?", :pearl).at(0, -18),
    ]).at(x, y),
  ])
}
