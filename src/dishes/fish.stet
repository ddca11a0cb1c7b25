// The fish course. Each dish as it's ordered is followed by what the waiter says.
import /src/beat { Beat }
import /src/drawing {
  Drawing, blob, block, curve, disc, dots, group, hose, line, oval, polygon, repeated, stamped,
}
import ./props { eye, fly, wisp }

pub fn boiled_sole() -> Drawing {
  group([
    polygon("24,-12 42,-25 39,-12 43,0", :slate),
    line("30,-14 39,-21 30,-12 38,-12 30,-10 39,-3", :coal),
    blob("-24,-22 -6,-31 14,-26 27,-13 14,1 -6,5 -24,-3", :slate),
    repeated(9, i => line("{i * 4 - 16},-20 {i * 4.4 - 15},{(i - 3).abs() - 29}", :coal)),
    repeated(9, i => line("{i * 4 - 16},-6 {i * 4.4 - 15},{3 - (i - 3).abs()}", :coal)),
    blob("-41,-11 -31,-21 -8,-26 14,-21 29,-12 14,-4 -8,0 -30,-3", :silver),
    curve("-24,-20 -20,-12 -24,-4"),
    curve("-18,-14 2,-13 24,-12", :pewter),
    polygon("-18,-10 -9,-12 -10,-5", :pewter),
    stamped(disc(0, 0, 1, :pewter).flat(), "-12,-20 -3,-18 5,-20 13,-16 0,-7 9,-8"),
    disc(-30, -15, 3, :pearl).flat(),
    line("-32,-17 -28,-13"),
    line("-32,-13 -28,-17"),
    curve("-40,-10 -35,-9 -32,-6"),
    stamped(wisp(0, :pearl), "-14,-34 0,-36 14,-32"),
  ])
}

pub fn soiled_bowl(beat: Beat) -> Drawing {
  bowl = group([
    group([hose("8,-22 22,-40", 3, :silver), oval(23, -42, 3, 4, :silver)]),
    block(-11, -3, 11, 1, :silver),
    polygon("-29,-26 -27,-16 -21,-8 -11,-3 11,-3 21,-8 27,-16 29,-26", :pearl),
    oval(0, -26, 29, 7, :silver),
    oval(0, -25, 24, 4, :slate).flat(),
    hose("8,-24 18,-35", 3, :silver).flat(),
    disc(-10, -25, 1 + 3 * beat.ramp(2), :pewter),
    dots("-18,-25 -3,-27 0,-23 14,-24 19,-26", :coal),
    blob("-22,-22 -4,-19 -5,-15 -10,-14 -13,-16 -20,-14", :slate).flat(),
    hose("-9,-16 -9,{-10 + 3 * beat.wave()}", 3, :slate).flat(),
    hose("-18,-17 -18,{-13 - 2 * beat.wave()}", 3, :slate).flat(),
    blob("7,-14 12,-16 16,-13 14,-9 9,-8", :slate).flat(),
    dots("4,-11 19,-15 5,-17 17,-9 -2,-7 21,-18 -3,-12", :slate),
    line("0,-18 2,-15 0,-12 2,-9"),
  ])

  group([
    blob("-34,3 -26,0 -16,3 -24,6", :slate),
    blob("20,4 28,1 36,3 29,6", :slate),
    bowl.turned(5 * beat.wave(2)),
    stamped(wisp(beat.wave(2), :coal), "-16,-37 -4,-40 8,-37"),
    fly(beat).at(30 * beat.plus(4).wave(), -54 + 5 * beat.wave(2)),
    fly(beat.plus(1)).at(-38 + 7 * beat.wave(2), -34 + 12 * beat.plus(4).wave()),
    fly(beat).at(40 - 5 * beat.wave(3), -24 - 10 * beat.wave()),
  ])
}
