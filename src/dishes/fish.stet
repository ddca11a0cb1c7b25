// The fish course. Each dish as it's ordered is followed by what the waiter says.
import /src/beat { Beat }
import /src/drawing {
  Drawing, blob, block, curve, disc, dots, group, hose, line, oval, polygon, repeated, ring, rod,
  stamped,
}
import /src/lettering { centered }
import /src/shade { Shade }
import ./props { duck, eye, fly, wisp }

pub fn boiled_sole() -> Drawing {
  group([
    polygon("24,-12 42,-25 39,-12 43,0", :slate),
    line("30,-14 39,-21 30,-12 38,-12 30,-10 39,-3", :coal),
    blob("-24,-22 -6,-31 14,-26 27,-13 14,1 -6,5 -24,-3", :slate),
    repeated(9, i => line("{i * 4 - 16},-20 {i * 4.4 - 15},{(i - 3).abs() - 29}", :coal)),
    repeated(9, i => line("{i * 4 - 16},-6 {i * 4.4 - 15},{3 - (i - 3).abs()}", :coal)),
    blob("-41,-11 -31,-21 -8,-26 14,-21 29,-12 14,-4 -8,0 -30,-3", :silver),
    curve("-24,-20 -20,-12 -24,-4"),
    curve("-18,-14 2,-13 24,-12", :pewter),
    polygon("-18,-10 -9,-12 -10,-5", :pewter),
    stamped(disc(0, 0, 1, :pewter).flat(), "-12,-20 -3,-18 5,-20 13,-16 0,-7 9,-8"),
    disc(-30, -15, 3, :pearl).flat(),
    line("-32,-17 -28,-13"),
    line("-32,-13 -28,-17"),
    curve("-40,-10 -35,-9 -32,-6"),
    stamped(wisp(0, :pearl), "-14,-34 0,-36 14,-32"),
  ])
}

pub fn soiled_bowl(beat: Beat) -> Drawing {
  bowl = group([
    group([hose("8,-22 22,-40", 3, :silver), oval(23, -42, 3, 4, :silver)]),
    block(-11, -3, 11, 1, :silver),
    polygon("-29,-26 -27,-16 -21,-8 -11,-3 11,-3 21,-8 27,-16 29,-26", :pearl),
    oval(0, -26, 29, 7, :silver),
    oval(0, -25, 24, 4, :slate).flat(),
    hose("8,-24 18,-35", 3, :silver).flat(),
    disc(-10, -25, 1 + 3 * beat.ramp(2), :pewter),
    dots("-18,-25 -3,-27 0,-23 14,-24 19,-26", :coal),
    blob("-22,-22 -4,-19 -5,-15 -10,-14 -13,-16 -20,-14", :slate).flat(),
    hose("-9,-16 -9,{-10 + 3 * beat.wave()}", 3, :slate).flat(),
    hose("-18,-17 -18,{-13 - 2 * beat.wave()}", 3, :slate).flat(),
    blob("7,-14 12,-16 16,-13 14,-9 9,-8", :slate).flat(),
    dots("4,-11 19,-15 5,-17 17,-9 -2,-7 21,-18 -3,-12", :slate),
    line("0,-18 2,-15 0,-12 2,-9"),
  ])

  group([
    blob("-34,3 -26,0 -16,3 -24,6", :slate),
    blob("20,4 28,1 36,3 29,6", :slate),
    bowl.turned(5 * beat.wave(2)),
    stamped(wisp(beat.wave(2), :coal), "-16,-37 -4,-40 8,-37"),
    fly(beat).at(30 * beat.plus(4).wave(), -54 + 5 * beat.wave(2)),
    fly(beat.plus(1)).at(-38 + 7 * beat.wave(2), -34 + 12 * beat.plus(4).wave()),
    fly(beat).at(40 - 5 * beat.wave(3), -24 - 10 * beat.wave()),
  ])
}

pub fn lox_and_clams() -> Drawing {
  slice = group([
    blob("-17,0 -8,-6 6,-6 17,-2 14,4 0,5 -12,5", :silver),
    stamped(curve("2,-5 -1,0 1,4", :slate), "-10,0 -5,0 0,0 5,0 10,0"),
  ])

  bagel = group([oval(0, 0, 18, 11, :pewter), oval(0, -2, 5, 2, :coal)])
  group([
    group([bagel, dots("-11,-4 -7,-7 0,-8 8,-6 12,-2 -9,2 5,3 -2,4", :coal)]).at(-24, -27),
    slice.turned(-8).at(-27, -11),
    slice.turned(6).at(-23, -2),
    clam().turned(8).at(25, -17),
    clam().turned(-18).at(14, 3),
    clam().turned(20).at(33, 3),
  ])
}

fn clam() -> Drawing {
  group([
    block(-4, -3, 4, 0, :silver),
    blob("0,-1 -7,-6 -11,-13 -6,-18 0,-19 6,-18 11,-13 7,-6", :pearl),
    repeated(5, rib => line("0,-4 0,-17", :slate).turned(17 * rib - 34)),
  ])
}

pub fn clocks_and_lambs(beat: Beat) -> Drawing {
  group([
    alarm_clock(beat).turned(9 * beat.wave(4)).at(-34, -17),
    alarm_clock(beat.plus(5)).scaled(0.72).turned(-12 * beat.wave(4)).at(-9, -6),
    lamb(beat.hop()).turned(-16 * beat.wave()).at(16, -27 - 13 * beat.hop()),
    lamb(beat.hop(2)).mirrored().at(32, 3 - 4 * beat.hop(2)),
  ])
}

fn alarm_clock(beat: Beat) -> Drawing {
  group([
    group([rod("6,9 9,15", 2, :slate), blob("3,-14 7,-18 13,-15 14,-9", :pewter)])
      .with_mirror_image(),
    rod("0,-12 0,-17", 2, :slate),
    disc(0, 0, 12, :slate),
    disc(0, 0, 9, :pearl).flat(),
    repeated(12, hour => dots("0,-8", :slate).turned(30 * hour)),
    line("0,0 0,-7").turned(360 * beat.ramp()),
    line("0,0 4,2"),
  ])
}

fn lamb(kick: F64) -> Drawing {
  group([
    stamped(rod("0,0 {-4 * kick},7", 2, :ink).flat(), "-8,-7 -4,-7"),
    stamped(rod("0,0 {4 * kick},7", 2, :ink).flat(), "2,-7 6,-7"),
    stamped(disc(0, 0, 4, :pearl), "-6,-17 0,-18 5,-16 -9,-12 -5,-9 1,-9 6,-11 -2,-13").joined(),
    disc(-14, -16, 1.4, :pearl),
    oval(0, 0, 6, 3.5, :coal).turned(30).at(13, -17),
    oval(7, -19, 3, 1, :coal),
    disc(11, -23, 2.4, :pearl),
    dots("13,-18 14,-18", :pearl),
  ])
}

pub fn kippers_and_slaw() -> Drawing {
  shreds = repeated(20, i => {
    curve("-3,1 0,-1 3,1", :slate)
      .turned(i * 67)
      .at((i * 7.3 % 24 - 12) * (0.3 + i / 28), i * 0.7 - 29)
  })

  slaw = group([
    stamped(disc(0, 0, 6, :pearl), "0,-27 -7,-23 7,-23 -11,-17 11,-17 0,-18").joined(),
    shreds,
    polygon("-18,-14 18,-14 15,-6 7,0 -7,0 -15,-6", :slate),
  ])

  group([
    small_fish(:slate).turned(-8).at(-21, -22),
    small_fish(:coal).turned(4).at(-19, -3),
    slaw.at(27, 0),
  ])
}

// It's cooked, as its eye shows.
fn small_fish(back: Shade) -> Drawing {
  group([
    polygon("14,0 25,-7 22,0 25,7", back),
    polygon("-6,-6 2,-11 6,-5", back),
    blob("-24,0 -15,-6 0,-7 17,-1 17,1 0,7 -15,6", :silver),
    blob("-11,-6 0,-7 15,-2 0,-2", back).flat(),
    dots("-6,1 -2,3 1,0 5,2 9,0", :coal),
    curve("-12,-5 -10,0 -12,5"),
    dots("-18,-3 -16,-3 -17,-2 -18,-1 -16,-1"),
    line("-24,1 -20,2"),
  ])
}

pub fn slippers_and_caw(beat: Beat) -> Drawing {
  is_cawing = not beat.is_in(8, 12)
  gape = if is_cawing { 14 + 12 * beat.hop(4) } else { 0 }
  crow = group([
    line("0,-9 -1,0 -5,0 2,0"),
    line("5,-9 5,0 2,0 8,0"),
    polygon("6,-18 22,-8 19,-4 4,-9", :coal),
    blob("-8,-26 2,-28 11,-17 8,-8 -2,-8 -9,-16", :coal),
    blob("-2,-2 5,1 15,13 3,10", :coal).turned(-1.6 * gape).at(1, -23),
    polygon("0,-1 -12,1 0,3", :pewter).turned(-gape).at(-10, -30),
    polygon("0,-3 -7,-2 -13,1 0,1", :silver).turned(gape).at(-10, -31),
    disc(-5, -31, 6, :coal).joined(),
    eye(-7, -33, -1),
  ])

  bubble = group([oval(0, 0, 16, 7, :pearl), polygon("6,5 14,12 12,4", :pearl).joined()])
  group([
    slipper().turned(18 * beat.hop(2)).at(-6, -11),
    slipper().turned(18 * beat.plus(4).hop(2)).at(-12, 5),
    crow.at(30, 2),
    group([bubble, centered("CAW!", :ink).at(0, -3)]).at(-6, -50).only_if(is_cawing),
  ])
}

// The origin is at the heel.
fn slipper() -> Drawing {
  group([
    blob("-33,-2 -18,-6 -3,-6 1,-3 -2,0 -18,1 -31,1", :slate),
    oval(-9, -4, 8, 2, :silver).flat(),
    blob("-34,-3 -29,-9 -17,-12 -14,-7 -16,-1 -28,-1", :pewter),
    disc(-25, -11, 3.4, :pearl),
  ])
}

pub fn lobster_mousse() -> Drawing {
  claw = group([
    hose("4,-12 12,-13 17,-19", 3, :slate),
    blob("16,-18 12,-25 14,-34 17,-26 22,-33 24,-25 21,-19", :slate),
    stamped(line("0,0 6,-1 10,3"), "5,-8 5,-4 5,0"),
    curve("1,-20 4,-29 8,-35"),
  ])

  lobster = group([
    claw.with_mirror_image(),
    polygon("0,9 8,18 3,17 0,19 -3,17 -8,18", :slate),
    stamped(oval(0, 0, 4.4, 2, :slate), "0,10 0,6 0,2"),
    blob("0,-21 5,-15 6,-6 4,0 -4,0 -6,-6 -5,-15", :slate),
    stamped(group([disc(0, 0, 1, :pearl), dots("0,0")]), "-3,-19 3,-19"),
  ])

  mousse = group([
    repeated(5, i => rod("{8 * i - 16},-3 {7 * i - 14},-14", 8, :silver)),
    repeated(3, i => rod("{8 * i - 8},-19 {7 * i - 7},-25", 8, :silver)),
    blob("-6,-30 -2,-35 1,-39 6,-31 0,-29", :pearl),
  ])

  group([mousse.at(24, 0), lobster.turned(-12).at(-19, -13)])
}

pub fn mobster_loose(beat: Beat) -> Drawing {
  swing = 42 * beat.plus(2).wave(2)
  leg = group([rod("0,0 2,9 -1,17", 6, :coal), oval(2, 19, 5, 2, :pearl)])
  violin_case = group([
    oval(-6, 0, 7, 6, :slate),
    oval(3, 0, 5, 4.4, :slate).joined(),
    rod("6,0 21,0", 4, :slate).joined(),
    line("-11,0 21,0", :silver),
  ])

  mobster = group([
    leg.turned(-swing).at(-2, -19),
    leg.turned(swing).at(2, -19),
    polygon("-13,-39 13,-39 10,-17 -10,-17", :coal),
    repeated(6, i => line("{4 * i - 10},-37 {3.4 * i - 8.5},-18", :slate)),
    polygon("-3,-39 7,-39 2,-27", :pearl),
    rod("2,-37 2,-30", 2, :ink).flat(),
    violin_case.turned(-12).at(10, -23),
    rod("-11,-36 -14,-27 -3,-24", 5, :coal),
    disc(0, -24, 2, :silver),
    oval(2, -45, 8, 7, :silver),
    block(-1, -48, 10, -46, :ink).flat(),
    dots("3,-47 4,-47 8,-47 9,-47", :pearl),
    rod("6,-42 15,-41", 2, :slate),
    polygon("-6,-52 -5,-60 2,-58 8,-60 10,-52", :slate),
    rod("-5,-53 9,-53", 2, :pearl).flat(),
    rod("-11,-52 -6,-50 15,-51", 2, :slate),
  ])

  // The ball that he was chained to, and the bars that he bent.
  bars = group([hose("3,0 4,-10 8,-21 4,-32 3,-42", 2, :pewter), rod("12,0 12,-42", 2, :pewter)])
  group([
    group([
      bars.with_mirror_image(),
      rod("-13,-42 13,-42", 3, :slate),
      rod("-13,0 13,0", 3, :slate),
    ]).at(-32, -6),
    disc(-24, 2, 5, :coal),
    stamped(ring(1.4, 1, :ink).flat(), "-17,4 -13,5 -9,4"),
    mobster.turned(8).at(14 + 4 * beat.wave(), 1 - 3 * beat.hop(4)),
  ])
}

pub fn duck_and_trout() -> Drawing {
  group([
    group([duck(:pewter, 0), dots("8,-27 10,-27 9,-26 8,-25 10,-25")]).scaled(1.3).at(-21, -6),
    small_fish(:slate).scaled(1.2).turned(-14).at(20, -3),
  ])
}

pub fn truck_and_doubt(beat: Beat) -> Drawing {
  wheel = group([
    disc(0, 0, 6, :coal),
    disc(0, 0, 3, :silver).flat(),
    line("-3,0 3,0").turned(-90 * beat.plus(4).wave()),
  ])

  body = group([
    block(-26, -34, 3, -9, :pewter),
    stamped(line("0,0 27,0", :slate), "-25,-28 -25,-22 -25,-16"),
    polygon("5,-29 16,-29 19,-19 28,-18 28,-8 5,-8", :silver),
    polygon("8,-26 14,-26 16,-19 8,-19", :slate),
    rod("-27,-7 30,-7", 2, :coal),
    disc(28, -15, 1.4, :pearl),
  ])

  // It sets off, thinks better of it, and backs up.
  truck = group([body.at(0, -beat.hop(8)), stamped(wheel, "-16,-4 18,-4")])
  question =
    group([hose("-7,-24 -4,-30 3,-31 7,-25 1,-18 0,-11", 5, :pearl), disc(0, -2, 2.4, :pearl)])
  group([
    truck.at(-17 - 5 * beat.plus(4).wave(), 1),
    question.turned(14 * beat.wave()).at(35, 0),
    question.scaled(0.5).turned(-20 * beat.wave(2)).at(14, -38),
  ])
}

pub fn chips_and_sherry() -> Drawing {
  chips = group([
    repeated(7, i => block(-1, -30 - i * 5 % 7, 1, 0, :pearl).turned(6 * i - 18).at(2 * i - 6, -4)),
    repeated(
      4,
      i => block(-1, -23 - i * 3 % 4, 1, 0, :silver).turned(9 * i - 13).at(3 * i - 4, -4),
    ),
    polygon("-16,-24 -8,-18 8,-18 16,-24 11,2 -11,2", :slate),
    stamped(rod("0,-15 0,0", 2, :silver).flat(), "-6,0 0,0 6,0"),
  ])

  bottle = group([
    block(-1, -49, 1, -44, :silver),
    polygon("-2,-45 2,-45 3,-33 8,-27 8,0 -8,0 -8,-27 -3,-33", :coal),
    block(-6, -21, 6, -7, :pearl).flat(),
    stamped(disc(0, 0, 1, :slate).flat(), "-4,-17 0,-17 4,-17 -2,-13 2,-13 0,-9"),
  ])

  glass = group([
    rod("0,-10 0,0 -5,0 5,0", 1, :pearl),
    polygon("-6,-27 6,-27 6,-16 2,-10 -2,-10 -6,-16", :pearl),
    polygon("-5,-21 5,-21 5,-16 1,-12 -1,-12 -5,-16", :slate).flat(),
  ])

  group([chips.at(-24, 0), bottle.at(12, -1), glass.at(33, 3)])
}

pub fn ships_and_cherry(beat: Beat) -> Drawing {
  cherry = group([
    hose("0,-18 2,-28 8,-37", 2, :ink).flat(),
    blob("7,-36 -1,-40 -9,-35 -1,-32", :pewter),
    blob("0,-18 7,-20 12,-12 8,-2 0,0 -8,-2 -12,-12 -7,-20", :coal),
    hose("-8,-12 -6,-16", 2, :pearl).flat(),
  ])

  group([
    ship(beat).turned(10 * beat.wave()).at(-30, -9),
    ship(beat.plus(2)).scaled(0.8).turned(-12 * beat.wave()).at(3, 1),
    stamped(curve("-5,0 -2,0 0,-2 2,0 5,0", :coal), "-42,-1 -31,1 -20,4 -8,8 4,8 15,7")
      .at(2 * beat.wave(), 0),
    cherry.stretched(1, 1 - 0.12 * beat.plus(4).hop(2)).at(37, 1 - 7 * beat.hop(2)),
  ])
}

fn ship(beat: Beat) -> Drawing {
  group([
    line("0,0 0,-40"),
    polygon("0,-41 7,{-39 + beat.wave(4)} 0,-37", :slate),
    polygon("2,-34 10,-23 15,-8 2,-8", :pearl),
    polygon("-2,-31 -2,-8 -14,-8", :silver),
    polygon("-18,-5 19,-5 12,4 -13,4", :slate),
    dots("-9,-1 -3,-1 3,-1 9,-1", :pearl),
  ])
}
