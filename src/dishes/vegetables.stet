// Vegetables and sides. Each dish as it's ordered is followed by what the waiter says.
import math { tau }
import /src/beat { Beat }
import /src/drawing {
  Drawing, blob, block, curve, disc, dots, group, hose, line, oval, polygon, repeated, ring, rod,
  stamped,
}
import /src/lettering { lettered }
import /src/shade { Shade }
import ./props { eye, pea }

pub fn peas_and_carrots() -> Drawing {
  group([
    carrot().turned(-30).at(22, -31),
    carrot().turned(-20).at(30, -16),
    carrot().turned(-8).at(32, 0),
    stamped(pea(), "-27,-24 -31,-18 -23,-18 -35,-12 -27,-12 -19,-12 -39,-6 -31,-6 -23,-6 -15,-6"),
    stamped(pea(), "-43,0 -35,0 -27,0 -19,1 -11,1 -30,6"),
  ])
}

fn carrot() -> Drawing {
  group([
    group([
      hose("0,0 7,-3 11,-7", 2, :slate),
      hose("0,0 8,0 14,-1", 2, :slate),
      hose("0,0 6,3 11,4", 2, :slate),
    ]),
    blob("-33,1 -18,-3 -3,-5 2,-3 2,3 -3,5 -18,3", :silver),
    line("-6,-4 -6,-1", :slate),
    line("-12,1 -12,3", :slate),
    line("-17,-2 -17,0", :slate),
    line("-24,0 -24,1", :slate),
  ])
}

pub fn keys_and_parrots(beat: Beat) -> Drawing {
  keys = group([
    ring(8, 2, :silver),
    key(:pewter).turned(32 + 14 * beat.wave(2)).at(-5, 7),
    key(:silver).turned(-30 + 14 * beat.plus(3).wave(2)).at(5, 7),
    key(:pearl).turned(12 * beat.plus(1).wave(2)).at(0, 9),
  ])

  group([
    keys.at(-30, -38 - 5 * beat.hop(2)),
    parrot(beat, :pewter).mirrored().at(8, 2),
    parrot(beat.plus(8), :silver).at(36, 2),
  ])
}

fn key(shade: Shade) -> Drawing {
  group([
    group([
      rod("0,8 0,27", 2.5, shade),
      rod("0,20 5,20", 2, shade).joined(),
      rod("0,25 5,25", 2, shade).joined(),
    ]),
    ring(3.5, 2, shade).at(0, 4),
  ])
}

// It sulks with its beak in the air for half of the loop, and then has its say.
fn parrot(beat: Beat, shade: Shade) -> Drawing {
  is_squawking = beat.is_in(2, 8)
  flap = if is_squawking { 25 + 55 * beat.hop(4) } else { 0 }
  head = group([
    polygon("-3,-5 -9,-13 -3,-10 -2,-16 1,-10 4,-13 3,-5", :pearl),
    disc(0, -2, 6, shade),
    blob("4,0 9,1 6,4", :coal).turned(if is_squawking { 28 } else { 0 }),
    blob("4,-6 9,-6 12,-2 11,3 8,-1 4,-1", :pearl),
    eye(1, -3),
    line("-2,-7 3,-4"),
  ])

  wing = group([blob("3,0 4,8 -5,19 -5,5", :slate), line("1,6 -3,14", :coal)])
  group([
    polygon("-5,-14 -13,1 -10,0 -8,3 1,-9", :slate),
    line("0,-6 0,0 -2,0 3,0"),
    line("4,-6 5,0 8,0"),
    blob("-5,-8 -7,-18 -3,-28 5,-27 8,-17 4,-7", shade),
    wing.turned(flap).at(-2, -25),
    head.turned(if is_squawking { 8 } else { -16 }).at(1, -30),
  ])
}

pub fn snow_peas() -> Drawing {
  pod = group([
    hose("27,-4 32,-8 36,-7", 2, :slate),
    blob("-30,-7 -18,-5 0,-6 20,-8 28,-4 20,4 0,7 -20,3", :slate),
    blob("-24,-4 0,-4 23,-5 16,2 0,4 -17,1", :coal).flat(),
    stamped(pea(), "-15,-2 -8,-1 -1,0 6,-1 13,-2 19,-3"),
  ])

  flake = repeated(6, arm => {
    group([line("0,0 0,-7", :pearl), line("-2,-6 0,-4 2,-6", :pearl)]).turned(60 * arm)
  })

  snow = blob("-22,-6 -12,-12 4,-14 18,-13 24,-9 12,-7 4,-8 -6,-6", :pearl)
  group([
    group([pod, snow]).turned(-8).at(2, -22),
    pod.turned(6).at(-11, -10),
    pod.mirrored().turned(-3).at(9, 1),
    stamped(flake, "-30,-38 -4,-48 26,-45"),
  ])
}

pub fn poe_sneeze(now: Beat) -> Drawing {
  beat = now.plus(11)  // The loop opens in mid-sneeze, since that frame goes on the bill.
  tilt = beat.keyed([0, 0, -3, -6, -9, -13, -16, -18, 18, 22, 16, 11, 7, 4, 2, 0])
  is_sneezing = beat.is_in(8, 13)
  eyes = if tilt.abs() > 8 { line("3,-21 7,-20 3,-19") } else { disc(5, -20, 1, :ink).flat() }
  head = group([
    blob("-13,-17 -19,-20 -17,-26 -15,-34 -3,-38 11,-37 16,-29 19,-22 13,-17", :coal),
    blob("0,-34 11,-30 12,-17 7,-4 0,0 -7,-4 -12,-17 -11,-29", :pearl),
    blob("-13,-24 -9,-34 3,-37 1,-33 -7,-29", :coal).flat(),
    group([eyes, line("2,-25 9,-22"), curve("3,-17 6,-16 8,-17", :slate)]).with_mirror_image(),
    line("1,-20 3,-13 0,-12", :slate),
    oval(0, -5, 2, if tilt.abs() > 8 { 2 } else { 0 }, :coal).flat(),
    polygon("0,-10 4,-10 6,-7 0,-8", :ink).flat().with_mirror_image(),
  ])

  raven = group([
    polygon("-3,-8 -12,1 -1,-3", :coal),
    line("0,-3 0,1 3,1"),
    polygon("6,-18 13,-15 6,-14", :pewter),
    group([oval(0, -8, 5, 6, :coal), disc(3, -16, 4, :coal).joined()]),
    dots("4,-17 5,-17", :pearl),
  ])

  spray = dots("0,0 4,-4 6,2 9,-1 3,5 12,-6 13,4 9,8 16,0", :pearl)
  group([
    polygon("-27,3 -25,-9 -9,-16 9,-16 25,-9 27,3", :slate),
    polygon("-8,-18 8,-18 0,2", :pearl),
    polygon("0,-12 6,-14 6,-9", :coal).with_mirror_image(),
    head.turned(tilt).at(0, -16),
    raven.at(-29, -9 - if is_sneezing { 22 * beat.plus(-8).hop(3) } else { 0 }),
    group([spray.at(3 * F64(beat.step % 8) + 8, -24), lettered("ACHOO!", :pearl).at(26, -48)])
      .only_if(is_sneezing),
  ]).at(-9, 0)
}

pub fn mound_of_rice() -> Drawing {
  grains = repeated(70, i => {
    height = i * 0.45
    line("-1,0 1,0", :slate)
      .turned(i * 47)
      .at((i * 0.618 % 1 * 2 - 1) * (height * 25 + 30).sqrt(), height - 30)
  })

  group([
    rod("2,-24 30,-52", 2, :coal),
    rod("8,-22 39,-45", 2, :coal),
    blob("-34,0 -27,-17 -13,-30 0,-34 13,-30 27,-17 34,0 0,6", :pearl),
    grains,
    stamped(oval(0, 0, 1.4, 0.4, :pearl), "-40,2 -33,7 39,3 31,8 -5,10 9,9"),
  ])
}

pub fn round_of_mice(beat: Beat) -> Drawing {
  // Each mouse runs to where the next one was, and the nearer ones are drawn last.
  var angles = List.filled_by(6, index => tau * (F64(index) + beat.ramp(2) + 0.3) / 6)
  angles.sort_by(angle => angle.sin())
  group(angles.map(angle => {
    runner = if angle.sin() > 0 { mouse(beat).mirrored() } else { mouse(beat) }
    runner.at(36 * angle.cos(), 17 * angle.sin() - 11 - 2 * beat.hop(4))
  }))
}

fn mouse(beat: Beat) -> Drawing {
  group([
    curve("-9,-4 -14,-5 -16,{-10 + beat.wave(4)} -19,-13"),
    stamped(line("0,-2 {2 * beat.wave(4)},1 {2 + 2 * beat.wave(4)},1"), "-6,0 3,0"),
    disc(9, -15, 3, :pewter),
    oval(-2, -6, 8, 5.4, :pearl),
    blob("3,-11 9,-12 16,-6 8,-4", :pearl).joined(),
    disc(3, -14, 3.6, :pewter),
    dots("10,-9 10,-8"),
    disc(17, -6, 1, :ink).flat(),
  ])
}

pub fn pot_of_noodles() -> Drawing {
  group([
    ring(4, 2, :coal).at(26, -18).with_mirror_image(),
    oval(0, -25, 24, 5, :coal),
    blob("-24,-25 24,-25 24,-24 23,-4 18,1 -18,1 -23,-4 -24,-24", :slate),
    repeated(
      9,
      i => hose("-7,3 -4,-3 3,-4 7,2", 2, :pearl)
        .turned(i * 29 % 50 - 25)
        .at(i * 13 % 33 - 16, i * 0.8 - 33),
    ),
    repeated(4, i => hose("0,-52 1,-46 -1,-40 1,-31", 2, :pearl).at(3 * i - 3, -i)),
    rod("-8,-51 30,-60", 2, :coal),
    hose("-15,-27 -17,-19 -14,-13 -17,-7", 2, :pearl),
    hose("12,-26 14,-20 11,-15", 2, :pearl),
  ])
}

pub fn knot_of_poodles(beat: Beat) -> Drawing {
  // They pull, and it only gets tighter.
  pull = 3 * beat.hop(2)
  knot = group([
    hose("-34,-16 -18,-14 -2,-20 12,-19 16,-30 8,-38", 5, :silver),
    hose("34,-16 18,-12 3,-11 -10,-19 -16,-30 -8,-38 0,-39", 5, :pewter),
    hose("-24,-15 -18,-14 -8,-17 -2,-20", 5, :silver).joined(),
    hose("16,-30 8,-38 -2,-35 -6,-25", 5, :silver),
  ])

  tail = group([rod("0,0 0,-9", 2, :silver), pompom(4)]).turned(25 * beat.wave(4))
  group([
    tail.turned(-10).at(-9, -40),
    tail.turned(20).at(9, -40),
    knot.stretched(1 + pull / 40, 1 - pull / 60),
    poodle_front(beat, :silver).mirrored().at(-30 - pull, 1),
    poodle_front(beat.plus(2), :pewter).at(30 + pull, 1),
  ])
}

fn pompom(radius: F64) -> Drawing {
  repeated(5, i => disc(0, radius / 2, radius * 0.6, :pearl).turned(72 * i)).joined().at(0, -10)
}

fn poodle_front(beat: Beat, shade: Shade) -> Drawing {
  leg = group([rod("0,0 0,13 2,13", 2, shade), disc(0, 9, 2.4, :pearl)])
  group([
    leg.turned(20 * beat.wave(4)).at(-3, -13),
    leg.turned(-20 * beat.wave(4)).at(4, -13),
    rod("2,-20 4,-31", 4, shade),
    disc(0, -18, 7, :pearl),
    dots("-3,-20 -2,-21 2,-17 3,-18 -2,-15", :pewter),
    blob("0,-35 7,-37 17,-33 16,-30 3,-28", shade),
    disc(17, -33, 1, :ink).flat(),
    dots("8,-34 8,-35"),
    disc(4, -41, 4.4, :pearl),
    oval(0, -31, 3, 5, :pearl),
  ])
}

pub fn mixed_nuts() -> Drawing {
  peanut = group([
    blob("-14,0 -9,-6 0,-3 9,-6 14,0 9,6 0,3 -9,6", :pearl),
    dots("-10,-2 -7,-3 -9,1 -6,0 -7,3 -2,0 2,0 6,-2 9,-3 8,0 11,0 7,3", :slate),
  ])

  walnut = group([
    oval(0, 0, 10, 11, :pewter),
    line("0,-11 0,11"),
    curve("4,-8 3,-4 7,-3 4,1 7,4 3,8", :coal).with_mirror_image(),
  ])

  acorn = group([
    blob("-7,-3 7,-3 6,6 0,12 -6,6", :silver),
    rod("0,-8 2,-13", 2, :coal),
    blob("-9,-1 -6,-7 0,-9 6,-7 9,-1", :slate),
    dots("-5,-3 -2,-3 1,-3 4,-3 -3,-6 0,-6 3,-6"),
  ])

  almond =
    group([blob("-12,0 0,-5 8,-4 9,3 0,5", :slate), stamped(line("-3,0 6,0", :coal), "0,-2 0,1")])

  cashew = hose("-7,-4 -4,2 3,3 8,-3", 7, :pearl)
  group([
    peanut.turned(-30).at(-9, -33),
    acorn.turned(20).at(14, -28),
    walnut.at(-26, -15),
    cashew.at(30, -14),
    walnut.turned(30).at(2, -13),
    almond.turned(10).at(-30, 1),
    peanut.turned(8).at(-3, 3),
    almond.turned(170).at(26, 1),
  ])
}

pub fn nixed_mutts(beat: Beat) -> Drawing {
  group([
    banned(mutt(beat, :pearl, :coal)).turned(5 * beat.wave()).at(-26, -22),
    banned(mutt(beat.plus(4), :silver, :slate).mirrored()).turned(-5 * beat.wave()).at(26, -22),
  ])
}

fn banned(offender: Drawing) -> Drawing {
  group([offender, rod("-15,-15 15,15", 2, :coal).flat(), ring(22, 3, :pewter)])
}

fn mutt(beat: Beat, coat: Shade, patch: Shade) -> Drawing {
  bark = beat.hop(2)
  head = group([
    oval(4, 1, 4, 1, coat).turned(35 * bark).at(2, 3),
    disc(0, 0, 5, coat),
    oval(6, 1, 4.4, 2, coat).joined(),
    disc(10, 0, 1, :ink).flat(),
    dots("2,-2 2,-1"),
    oval(0, 4, 2, 5, patch).turned(20 + 40 * bark).at(-3, -4),
  ])

  group([
    rod("0,0 -2,-8", 2, coat).turned(25 * beat.wave(4) - 15).at(-12, 2),
    stamped(rod("0,0 0,8 1,8", 3, coat), "-10,6 4,6"),
    oval(-3, 4, 10, 4.4, coat).joined(),
    oval(-6, 3, 3, 2, patch).flat(),
    head.turned(-10 * bark).at(7, -7),
  ])
}

pub fn pears_and_cheese() -> Drawing {
  pear = group([
    hose("0,-28 1,-33 3,-36", 2, :coal).flat(),
    blob("0,-30 5,-26 7,-17 12,-9 9,-1 0,1 -9,-1 -12,-9 -7,-17 -5,-26", :pewter),
    blob("2,-33 7,-36 12,-32 6,-30", :silver),
    dots("5,-6 7,-9 3,-3", :coal),
  ])

  cheese = group([
    polygon("-20,-16 10,-29 20,-21", :pearl),
    polygon("-20,-16 20,-21 20,-1 -20,2", :silver),
    stamped(disc(0, 0, 2.4, :slate).flat(), "-12,-9 2,-5 12,-14"),
    stamped(disc(0, 0, 1.4, :slate).flat(), "-3,-13 13,-5 -14,-2"),
    oval(7, -23, 2, 1, :slate).flat(),
  ])

  group([pear.turned(-8).at(-33, -5), pear.turned(6).at(-14, 2), cheese.at(23, 0)])
}

// It's musical chairs, and there are more peas than seats.
pub fn chairs_and_peas(beat: Beat) -> Drawing {
  seat = chair().turned(4 * beat.wave(2))
  group([
    seat.at(-25, 0),
    seat.mirrored().at(25, 0),
    repeated(5, i => {
      flight = (beat.ramp() + i) / 5
      pea().at(46 * flight - 23, -26 - 130 * flight * (1 - flight))
    }),
    stamped(pea(), "-23,-25 23,-25"),
    stamped(pea(), "-42,3 0,2 42,3").at(0, -6 * beat.hop(2)),
    stamped(pea(), "-7,7 7,7").at(0, -6 * beat.plus(4).hop(2)),
  ])
}

fn chair() -> Drawing {
  group([
    stamped(rod("0,-19 0,-5", 2, :slate), "-5,0 13,0"),
    block(-11, -42, 2, -27, :pearl),
    dots("-7,-37 -2,-37 -7,-32 -2,-32", :slate),
    rod("-12,-46 -11,-18 -12,1", 3, :pewter),
    rod("3,-46 3,-24", 3, :pewter),
    rod("-12,-43 3,-43", 4, :pewter),
    rod("8,-17 9,1", 3, :pewter),
    polygon("-12,-24 6,-24 14,-20 9,-16 -12,-16", :pearl),
  ])
}
