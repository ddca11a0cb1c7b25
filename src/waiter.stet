// The waiter, walking on the spot while the dining room slides by.
import ./beat { Beat }
import ./drawing { Drawing, blob, block, disc, group, hose, line, oval, polygon, repeated, rod }
import ./face { Expression, Eyes, Face }
import ./film { Scene }

// `lean`, `sway` and `wobble` are in degrees, and `bounce` is in pixels.
pub table Dignity | lean: F64 | sway: F64 | wobble: F64 | bounce: F64 | eyes: Eyes {
  impeccable      | -7        | 0         | 0           | 0           | :shut
  flustered       | 10        | 2         | 4           | 2           | :open
  tipsy           | -2        | 10        | 13          | 1           | :drowsy
  ruined          | 4         | 4         | 8           | 3           | :popping
}

pub data Waiter { face: Face, dignity: Dignity, is_stout: Bool }

// The room repeats as often as he takes two steps, so the loop closes and his feet don't slip.
const pace = 3
const room_period = pace * beat.length
const floor = 78

pub fn Waiter.walking(self, now: Beat) -> Scene { dining_room(now).plus(@figure(now)) }

pub fn dining_room(now: Beat) -> Scene {
  Scene.painted((x, y) => room((x + pace * now.step) % room_period, y))
}

fn room(x: Int, y: Int) -> u8 {
  from_lamp = ((x - 24).pow(2) + (y - 18).pow(2)).isqrt()
  if y >= floor {
    return if (x / 12 + (y - floor) / 6) % 2 == 0 { 196 } else { 150 }
  }

  if y >= floor - 3 or y == 52 { return 84 }
  if y > 52 {
    return if 56 < y < 72 and 3 < x % 24 < 21 { 124 } else { 142 }
  }

  if from_lamp < 4 { return 250 }
  if (x == 24 and 21 < y < 30) or (y == 22 and 21 < x < 27) { return 84 }
  if from_lamp + (x + y) % 2 * 2 < 11 { 196 } else if x % 6 == 3 { 154 } else { 168 }
}

// All of him and all that he carries, in his place on the stage.
pub fn Waiter.figure(self, now: Beat) -> Drawing {
  dignity = @dignity
  hip = -26 - (dignity.bounce * now.hop(2)).round()
  lean = dignity.lean + dignity.sway * now.wave()
  shoulder = 24 * lean.to_radians().sin()
  is_ruined = dignity == :ruined
  head = @face.head(Expression {
    turn: 1,
    eyes: dignity.eyes,
    mouth: if dignity == :tipsy { :smile } else { :straight },
    hair_lift: if is_ruined { 8 * now.plus(-1).hop(2) } else { 0 },
  })

  group([
    oval(0, 2, 18, 2, :slate).flat(),
    leg(now.plus(8), hip, is_in_bucket: false),
    tray_arm(dignity, now).at(shoulder, hip - 20),
    leg(now, hip, is_in_bucket: is_ruined),
    @torso(now).turned(lean).at(0, hip),
    head.scaled(0.72)
      .turned(if dignity == :impeccable { -22 } else { lean })
      .at(1.5 * shoulder + 1, hip - 36),
    sweat(now).at(shoulder - 10, hip - 44).only_if(dignity == :flustered),
  ]).at(54, 88)
}

// A foot slides back with the floor for half of the loop, and swings forward for the other half.
fn leg(now: Beat, hip: F64, is_in_bucket: Bool) -> Drawing {
  reach = F64(room_period) / 4
  is_planted = now.is_in(0, 8)
  x = reach * (2 * now.ramp(2) - 1) * if is_planted { -1 } else { 1 }
  lift = if is_planted { 0.0 } else { 6 * now.hop(2) }
  bucket = group([
    polygon("-8,-11 9,-11 7,1 -6,1", :silver),
    line("-8,-9 9,-9"),
    line("-7,-8 -3,-3 4,-3 8,-8", :coal),
  ])
  group([
    rod("0,{hip} {x / 2 + 2 + lift},{(hip - lift) / 2} {x},{-4 - lift}", 5, :coal),
    group([oval(3, -1, 6, 2, :coal), block(-2, -3, 2, -2, :pearl)]).at(x, -lift),
    bucket.at(x + 2, -lift).only_if(is_in_bucket),
  ])
}

// The origin is his hip.
fn Waiter.torso(self, now: Beat) -> Drawing {
  belly = if @is_stout { 13.0 } else { 7.0 }
  flap = 2 * @dignity.bounce * now.hop(2)
  shirt_spring = if @dignity == :ruined { 50 + 40 * now.wave(2) } else { 0 }
  group([
    polygon("-7,-8 0,0 -6,5 {-13 - flap},{12 - flap}", :coal),
    blob("-7,0 -8,-13 -5,-24 4,-24 {belly},-12 {belly - 1},-1 0,3", :coal),
    blob("-1,0 3,0 {belly - 2},10 {belly - 4},17 1,10", :pearl).turned(-shirt_spring).at(2, -22),
    polygon("0,-24 8,-20 8,-24 0,-20", :ink).flat(),
    hose("-2,-19 {-7 + 2 * now.wave()},-11 0,-8", 4, :coal),
    polygon("-6,-12 -1,-11 {-1 - flap / 2},1 {-7 - flap / 2},0", :pearl),
    disc(2, -8, 2, :pearl),
  ])
}

// The origin is his shoulder.
fn tray_arm(dignity: Dignity, now: Beat) -> Drawing {
  cover = group([
    disc(0, -14, 1.4, :pearl),
    polygon("-12,-2 -11,-7 -8,-10 -4,-12 4,-12 8,-10 11,-7 12,-2", :silver),
    line("-8,-5 -7,-7 -4,-9", :pearl),
  ])

  tray = group([cover.at(0, -dignity.bounce * now.plus(-2).hop(2)), block(-15, -1, 15, 0, :pearl)])
  group([
    rod("0,0 17,7 28,-3", 4, :coal),
    oval(29, -6, 3, 2, :pearl),
    tray.turned(dignity.wobble * now.plus(3).wave()).at(31, -9),
  ])
}

fn sweat(now: Beat) -> Drawing {
  repeated(2, drop => {
    flight = now.plus(if drop == 0 { 0 } else { 4 }).ramp(2)
    blob("3,-1 0,1 -1,0 0,-1", :pearl).at(-4 - 14 * flight, 5 * drop + 14 * flight * (flight - 0.5))
  })
}
