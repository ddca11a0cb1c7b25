// Sweets and drinks. Each dish as it's ordered is followed by what the waiter says.
import /src/beat { Beat }
import /src/drawing {
  Drawing, blob, block, curve, disc, dots, group, hose, line, oval, polygon, repeated, ring, rod,
  stamped,
}
import /src/lettering { centered }
import /src/shade { Shade }
import ./props { eye, wisp }

pub fn jelly_beans() -> Drawing {
  shades = [Shade.slate, :pearl, :pewter, :slate, :silver]
  var beans = List<Drawing>()
  for row in 0..5 {
    for place in 0..row + 2 {
      number = beans.size
      bean = group([hose("-4,-1 0,1 4,-1", 6, shades[number % 5]), line("-5,-2 -3,-1", :pearl)])
      beans.push(
        bean.turned(F64(number * 47 % 110 - 55))
          .at(F64(14 * place - 7 * row - 7), F64(8 * row - 31))
      )
    }
  }

  group(beans)
}

pub fn belly_jeans(beat: Beat) -> Drawing {
  leg = group([
    oval(4, 22, 8, 2.4, :coal),
    polygon("-9,-3 9,-3 6,18 -6,18", :slate),
    block(-6, 17, 6, 19, :silver),
    dots("6,3 6,5 5,7 5,9 5,11 4,13", :silver),
  ])

  jiggle = beat.plus(-1).wave(2)
  belly = group([
    blob("-14,-17 14,-17 23,-6 22,5 10,10 -10,10 -22,5 -23,-6", :pearl),
    curve("-2,2 0,4 2,2"),
    dots("0,2 0,3"),
    polygon("-13,-23 13,-23 19,-12 0,-14 -19,-12", :pewter),
  ])

  group([
    leg.turned(-22 * max(beat.wave(), 0)).at(10, -19),
    leg.turned(-22 * max(-beat.wave(), 0)).mirrored().at(-10, -19),
    polygon("-19,-32 19,-32 19,-20 -19,-20", :slate).joined(),
    curve("11,-28 13,-23 18,-22", :silver).with_mirror_image(),
    line("0,-27 0,-17 3,-20 3,-27", :silver),
    belly.stretched(1 + 0.08 * jiggle, 1 - 0.1 * jiggle).at(-3 * beat.wave(), -40 + 2 * jiggle),
  ])
}

pub fn honey_bun() -> Drawing {
  pot = group([
    rod("3,-28 12,-44", 2, :pewter),
    blob("-9,-27 9,-27 15,-15 11,-1 -11,-1 -15,-15", :slate),
    block(-10, -30, 10, -27, :pewter),
    blob("-10,-27 10,-27 9,-22 5,-24 2,-19 -1,-24 -7,-21", :silver),
    polygon("-5,-11 -2,-16 3,-16 6,-11 3,-6 -2,-6", :pearl),
  ])

  bun = group([
    blob("-24,-17 24,-17 22,-3 0,3 -22,-3", :pewter),
    oval(0, -18, 24, 12, :pearl),
    hose("0,-18 4,-20 7,-17 0,-14 -9,-18 0,-24 15,-19 2,-10 -17,-16 -11,-26", 2, :slate).flat(),
    stamped(rod("0,0 0,5", 3, :pearl).joined(), "-15,-10 -3,-6 13,-9"),
  ])

  group([pot.at(-28, -3), bun.at(14, 2)])
}

pub fn bunny_hun(beat: Beat) -> Drawing {
  ear = group([oval(0, -10, 3.4, 10, :pearl), oval(0, -10, 1, 6, :pewter).flat()])
  sword = group([
    blob("-2,-4 -1,-18 7,-32 5,-17 2,-4", :silver),
    rod("-5,-4 5,-4", 2, :slate),
    disc(0, 0, 3, :pearl),
  ])

  head = group([
    ear.turned(16 + 12 * beat.wave(2)).at(7, -8).with_mirror_image(),
    oval(0, 1, 11, 9, :pearl),
    polygon("-9,-7 -5,-13 0,-16 0,-21 0,-16 5,-13 9,-7", :slate),
    rod("-10,-6 10,-6", 3, :pewter),
    group([line("2,0 7,-2"), line("4,0 4,1"), curve("1,4 6,5 8,12")]).with_mirror_image(),
    dots("-1,3 0,3 1,3 0,4"),
    block(-1, 7, 1, 9, :pearl),
    line("0,7 0,9", :pewter),
  ])

  group([
    oval(8, -1, 7, 3, :pearl).with_mirror_image(),
    rod("8,-20 20,-18", 5, :pearl),
    blob("-9,-25 9,-25 14,-6 0,-4 -14,-6", :pewter),
    rod("-12,-11 12,-11", 2, :coal),
    head.at(0, -32),
    sword.turned(35 + 35 * beat.wave(2)).at(22, -18),
    group([disc(0, 0, 10, :slate), ring(7, 1, :silver).flat(), disc(0, 0, 2, :pearl)]).at(-18, -16),
  ]).at(-4 + 6 * beat.wave(), 3 - 6 * beat.hop(2))
}

pub fn muffin_and_pop() -> Drawing {
  muffin = group([
    polygon("-15,-18 15,-18 11,1 -11,1", :pearl),
    repeated(5, i => line("{5 * i - 10},-16 {4 * i - 8},0", :slate)),
    blob("-20,-20 -16,-30 -6,-36 6,-36 16,-30 20,-20 10,-16 0,-18 -10,-16", :silver),
    stamped(disc(0, 0, 1.4, :coal).flat(), "-11,-25 -3,-31 2,-23 9,-29 13,-22"),
  ])

  bottle = group([
    rod("0,-42 2,-52 9,-55", 2, :pearl),
    polygon("-3,-43 3,-43 3,-35 8,-25 8,-15 7,-10 8,0 -8,0 -7,-10 -8,-15 -8,-25 -3,-35", :coal),
    block(-8, -23, 8, -15, :pearl),
    curve("-6,-18 -2,-21 2,-17 6,-20", :coal),
    dots("-2,-28 2,-31 3,-6 -3,-4 0,-9", :pearl),
  ])

  group([
    muffin.at(-16, 1),
    bottle.at(22, 1),
    stamped(ring(1.4, 1, :pearl).flat(), "33,-42 37,-35 12,-47"),
  ])
}

pub fn puffin_and_mop(beat: Beat) -> Drawing {
  swish = beat.wave(2)
  mop = group([
    rod("0,-12 0,-58", 3, :silver),
    repeated(7, i => hose("0,-14 {2.4 * i - 7},-8 {4 * i - 12 - 5 * swish},0", 3, :pearl)),
    block(-4, -17, 4, -13, :slate),
  ])

  puffin = group([
    stamped(polygon("-2,-5 0,-5 7,1 -4,1", :pewter), "-5,0 5,0"),
    polygon("-10,-16 -20,-6 -6,-7", :coal),
    group([oval(0, -19, 12, 15, :coal), disc(2, -39, 9, :coal).joined()]),
    oval(4, -17, 7, 11, :pearl).flat(),
    oval(4, -38, 6, 6, :pearl).flat(),
    blob("10,-46 17,-43 22,-37 17,-33 10,-32", :pewter),
    curve("13,-45 14,-39 13,-33", :pearl),
    line("10,-37 21,-37"),
    polygon("4,-43 5,-39 2,-39", :ink).flat(),
    blob("-3,-2 8,-1 {28 + 2 * swish},4 8,7 -3,5", :coal).at(-3, -27),
  ])

  group([
    stamped(ring(2, 1, :pearl).flat(), "0,0 7,-8").at(38, -10 - 14 * beat.ramp(2)),
    mop.at(0, 30).turned(-14 - 16 * swish).at(9, -25),
    puffin.turned(3 * swish).at(-20, 2),
  ])
}

pub fn tea_and_buns() -> Drawing {
  teapot = group([
    ring(7, 3, :pewter).at(-17, -17),
    hose("12,-9 21,-14 23,-24 27,-27", 4, :pewter),
    oval(0, -14, 17, 14, :pewter),
    disc(0, -33, 2, :slate),
    blob("-9,-26 0,-31 9,-26", :slate),
    stamped(disc(0, 0, 1.4, :pearl).flat(), "-10,-14 -3,-12 4,-12 11,-14"),
    wisp(0, :pearl).at(28, -32),
  ])

  bun = group([
    blob("-11,-3 -8,-11 0,-14 8,-11 11,-3 0,0", :slate),
    hose("-8,-4 -2,-9 5,-12", 2, :pearl).flat().with_mirror_image(),
  ])

  group([teapot.at(-21, -2), bun.at(30, -8), bun.at(13, 5), bun.at(36, 4)])
}

pub fn bee_and_tons(beat: Beat) -> Drawing {
  weight = group([
    ring(3, 2, :pewter).at(0, -22),
    polygon("-10,-19 10,-19 16,0 -16,0", :slate),
    centered("TON", :pearl).at(0, -11),
  ])

  wing = oval(0, -7, 4, 7, :pearl)
  bee = group([
    polygon("-13,-2 -20,1 -13,2", :ink).flat(),
    oval(0, 0, 13, 8, :pearl),
    stamped(hose("1,-7 -1,0 1,7", 3, :ink).flat(), "-6,0 1,0"),
    wing.turned(-45 + 25 * F64(beat.step % 2)).at(-1, -6),
    wing.turned(-5 + 25 * F64(beat.step % 2)).at(2, -6),
    curve("13,-6 14,-11 17,-13"),
    curve("16,-5 19,-9 22,-9"),
    disc(14, -1, 6, :silver),
    eye(16, -2),
    line("14,3 18,3"),
  ])

  // It gets one off the plate, just, and drops it.
  lift = beat.keyed([0, 0, 0, 1, 1, 2, 3, 4, 6, 7, 8, 9, 9, 5, 0, 1])
  group([
    weight.at(32, -2),
    weight.at(-32, -2),
    group([line("-3,-34 0,-25 3,-34"), weight, bee.at(-1, -42)]).at(0, 7 - lift),
  ])
}

pub fn mug_of_juice() -> Drawing {
  orange = group([
    disc(0, 0, 11, :pewter),
    disc(0, 0, 9, :pearl).flat(),
    repeated(6, i => polygon("0,-2 -2,-7 2,-7", :pewter).flat().turned(60 * i)),
  ])

  group([
    hose("16,-32 28,-30 29,-14 16,-9", 5, :silver),
    orange.at(-19, -39),
    blob("-18,-38 -18,-37 -18,-4 -15,0 0,3 15,0 18,-4 18,-37 18,-38", :pearl),
    blob("-14,-29 -14,-28 -14,-6 -11,-3 0,-1 11,-3 14,-6 14,-28 14,-29 0,-27", :pewter).flat(),
    rod("-9,-23 -9,-9", 2, :pearl).flat(),
    stamped(disc(0, 0, 1, :pearl).flat(), "2,-20 8,-14 0,-9"),
    oval(0, -38, 18, 5, :pearl),
    oval(0, -37, 15, 3, :slate).flat(),
    rod("4,-38 9,-55 19,-58", 3, :pearl),
    disc(-31, -5, 8, :pewter),
    blob("-31,-13 -27,-18 -22,-16 -26,-13", :slate),
  ])
}

// The moose bobs up for a look around, and sinks again.
pub fn jug_of_moose(beat: Beat) -> Drawing {
  antler =
    polygon("4,-8 13,-7 24,-10 29,-19 24,-15 22,-22 19,-15 15,-22 14,-14 9,-19 10,-11", :pearl)
  head = group([
    antler.with_mirror_image(),
    oval(10, -3, 4, 1.4, :slate).with_mirror_image(),
    oval(0, -2, 7, 8, :slate),
    oval(0, 8, 9, 7, :pewter),
    stamped(oval(0, 0, 0.6, 1.4, :ink).flat(), "-4,7 4,7"),
    line("-3,12 3,12").at(2 * beat.wave(4), 0),
    eye(-3, -4, beat.wave()),
    eye(3, -4, beat.wave()),
  ])

  sink = 8 * beat.hop().powi(4)
  group([
    hose("12,-24 26,-24 27,-12 15,-5", 4, :pewter),
    polygon("-23,-31 14,-29 12,-22 18,-12 15,0 10,3 -10,3 -15,0 -18,-12 -13,-22", :pearl),
    rod("-15,-12 0,-10 15,-12", 7, :pewter).flat(),
    oval(-1, -29, 13, 2, :coal).flat(),
    rod("0,-31 0,{sink - 42}", 9, :slate),
    head.turned(12 * beat.wave()).at(0, sink - 46),
  ])
}

pub fn cake_and_rolls() -> Drawing {
  candle = group([rod("0,0 0,-8", 3, :pewter), blob("0,-17 2,-12 0,-10 -2,-12", :pearl)])
  cake = group([
    polygon("-21,-27 21,-27 21,-3 16,0 7,2 -7,2 -16,0 -21,-3", :coal),
    hose("-20,-12 -11,-9 0,-8 11,-9 20,-12", 3, :pearl).flat(),
    oval(0, -27, 22, 6, :pearl),
    stamped(rod("0,0 0,4", 5, :pearl), "-18,-25 -9,-22 0,-22 9,-22 18,-25").joined(),
    stamped(candle, "-12,-28 0,-27 12,-28"),
  ])

  roll = group([
    blob("-14,-4 -10,-11 0,-14 10,-11 14,-4 9,0 -9,0", :silver),
    stamped(hose("2,-12 -1,-9 -2,-5", 2, :slate).flat(), "-6,1 0,0 6,1"),
  ])

  group([cake.at(-22, -1), roll.turned(8).at(28, -12), roll.at(36, 0), roll.at(14, 4)])
}

// The rake pokes the coals, which flare up, and it hops back from the heat.
pub fn rake_and_coals(beat: Beat) -> Drawing {
  rake = group([
    rod("0,-14 0,-58", 4, :pearl),
    rod("0,-12 0,-20", 4, :pewter),
    repeated(6, i => rod("0,-11 0,1", 3.6, :coal).flat().at(7.2 * i - 18, 0)),
    rod("-18,-12 18,-12", 4, :pearl),
  ])

  lump = group([
    polygon("-8,-1 -7,-8 -1,-11 7,-8 8,-2 3,1", :coal),
    polygon("-1,-9 5,-7 0,-6 -5,-7", :slate).flat(),
    line("-4,-2 0,-3 2,-1 5,-4", :pearl),
  ])

  flare = beat.keyed([0, 0, 0, 0, 0, 2, 8, 12, 10, 8, 6, 4, 3, 2, 1, 0])
  fire = group([
    flame(beat.plus(3), 22 + flare / 2).at(-14, -9),
    flame(beat.plus(6), 24 + flare / 2).at(14, -9),
    flame(beat, 30 + flare).at(0, -17),
    stamped(lump, "0,-18 -8,-10"),
    stamped(lump.mirrored(), "8,-11 0,-2"),
    stamped(lump, "-16,-1 16,-1 -8,5"),
    lump.mirrored().at(9, 6),
  ])

  reach = beat.keyed([0, 2, 5, 8, 11, 13, 9, 3, -1, -2, -2, -2, -2, -1, -1, 0])
  leap = beat.keyed([0, 0, 0, 0, 0, 0, 5, 9, 10, 7, 0, 3, 4, 0, 1, 0])
  group([fire.at(24, 0), rake.turned(-8 - reach).at(reach - 26, 4 - leap)])
}

fn flame(beat: Beat, height: F64) -> Drawing {
  lick = 3 * beat.wave(4)
  group([
    polygon("-6,0 -9,-9 -7,-19 -3,-14 {lick},-30 5,-18 8,-21 9,-9 6,0", :pearl),
    polygon("-4,0 -4,-8 {lick / 2},-18 4,-8 4,0", :pewter).flat(),
  ]).stretched(1, height / 30)
}
