// Vegetables and sides. Each dish as it's ordered is followed by what the waiter says.
import /src/beat { Beat }
import /src/drawing {
  Drawing, blob, block, curve, disc, dots, group, hose, line, oval, polygon, repeated, ring, rod,
  stamped,
}
import /src/shade { Shade }
import ./props { eye, pea }

pub fn peas_and_carrots() -> Drawing {
  group([
    carrot().turned(-42).at(28, -22),
    carrot().turned(-24).at(30, -12),
    carrot().turned(-6).at(31, -1),
    stamped(pea(), "-27,-24 -31,-18 -23,-18 -35,-12 -27,-12 -19,-12 -39,-6 -31,-6 -23,-6 -15,-6"),
    stamped(pea(), "-43,0 -35,0 -27,0 -19,1 -11,1 -30,6"),
  ])
}

fn carrot() -> Drawing {
  group([
    group([
      hose("0,0 7,-3 11,-7", 2, :slate),
      hose("0,0 8,0 14,-1", 2, :slate),
      hose("0,0 6,3 11,4", 2, :slate),
    ]),
    blob("-33,1 -18,-3 -3,-5 2,-3 2,3 -3,5 -18,3", :silver),
    line("-6,-4 -6,-1", :slate),
    line("-12,1 -12,3", :slate),
    line("-17,-2 -17,0", :slate),
    line("-24,0 -24,1", :slate),
  ])
}

pub fn keys_and_parrots(beat: Beat) -> Drawing {
  keys = group([
    ring(8, 2, :silver),
    key(:pewter).turned(32 + 14 * beat.wave(2)).at(-5, 7),
    key(:silver).turned(-30 + 14 * beat.plus(3).wave(2)).at(5, 7),
    key(:pearl).turned(12 * beat.plus(1).wave(2)).at(0, 9),
  ])

  group([
    keys.at(-30, -38 - 5 * beat.hop(2)),
    parrot(beat, :pewter).mirrored().at(8, 2),
    parrot(beat.plus(8), :silver).at(36, 2),
  ])
}

fn key(shade: Shade) -> Drawing {
  group([
    group([
      rod("0,8 0,27", 2.5, shade),
      rod("0,20 5,20", 2, shade).joined(),
      rod("0,25 5,25", 2, shade).joined(),
    ]),
    ring(3.5, 2, shade).at(0, 4),
  ])
}

// It sulks with its beak in the air for half of the loop, and then has its say.
fn parrot(beat: Beat, shade: Shade) -> Drawing {
  is_squawking = beat.is_in(2, 8)
  flap = if is_squawking { 25 + 55 * beat.hop(4) } else { 0 }
  head = group([
    polygon("-3,-5 -9,-13 -3,-10 -2,-16 1,-10 4,-13 3,-5", :pearl),
    disc(0, -2, 6, shade),
    blob("4,0 9,1 6,4", :coal).turned(if is_squawking { 28 } else { 0 }),
    blob("4,-6 9,-6 12,-2 11,3 8,-1 4,-1", :pearl),
    eye(1, -3),
    line("-2,-7 3,-4"),
  ])

  wing = group([blob("3,0 4,8 -5,19 -5,5", :slate), line("1,6 -3,14", :coal)])
  group([
    polygon("-5,-14 -13,1 -10,0 -8,3 1,-9", :slate),
    line("0,-6 0,0 -2,0 3,0"),
    line("4,-6 5,0 8,0"),
    blob("-5,-8 -7,-18 -3,-28 5,-27 8,-17 4,-7", shade),
    wing.turned(flap).at(-2, -25),
    head.turned(if is_squawking { 8 } else { -16 }).at(1, -30),
  ])
}
