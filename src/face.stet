// A head, for the waiter or the diner. Its origin is between the ears.
import ./drawing { Drawing, blob, curve, disc, group, hose, line, oval, polygon, rod, stamped }
import ./shade { Shade }

pub type Hair = parted | bald | curly | quiff
pub type Whiskers = shaven | handlebar | walrus | pencil | goatee
pub type Nose = button | bulb | long

pub data Face { hair: Hair, is_gray: Bool, whiskers: Whiskers, nose: Nose, is_jowly: Bool }

pub type Eyes = shut | drowsy | open | popping
pub type Mouth = smile | straight | gaping

// `turn` runs from -1, facing left, to 1, facing right.
pub data Expression { turn: F64, eyes: Eyes, mouth: Mouth, hair_lift: F64 = 0 }

pub fn Face.head(self, look: Expression) -> Drawing {
  shade: Shade = if @is_gray { :pewter } else { :coal }
  is_gaping = look.mouth == :gaping
  ears = oval(14, 1, 3, 4, :silver).with_mirror_image()
  group([
    ears.at(-2 * look.turn, 0),
    oval(0, -1, 14, 15, :pearl),
    oval(look.turn, if is_gaping { 11 } else { 7 }, if @is_jowly { 15 } else { 10 }, 10, :pearl)
      .joined(),
    @hair.drawing(shade, look.hair_lift),
    group([look.eyes.drawing(look.turn), look.mouth.drawing(), @whiskers.drawing(shade, is_gaping)])
      .at(4 * look.turn, 0),
    @nose.drawing(look.turn).at(6 * look.turn, 0),
  ])
}

// All of it is a toupee, apart from a bald man's fringe.
fn Hair.drawing(self, shade: Shade, lift: F64) -> Drawing {
  top = match self {
    :parted => blob("1,-17 9,-16 14,-10 15,-4 11,-9 5,-11", shade).with_mirror_image()
    :bald => group([curve("-2,-16 -3,-20 0,-22"), curve("2,-16 3,-19 6,-20")])
    :curly => stamped(disc(0, 0, 4, shade), "-14,-7 14,-7 -11,-13 11,-13 -4,-16 4,-16")
    :quiff => blob("-15,-4 -13,-14 -4,-19 8,-21 14,-18 13,-12 14,-6 9,-11 -2,-12 -10,-10", shade)
  }

  fringe = blob("12,-9 17,-10 17,-4 14,-3", shade).with_mirror_image()
  group([fringe.only_if(self == :bald), top.at(0, -lift)])
}

fn Eyes.drawing(self, gaze: F64) -> Drawing {
  pupils = stamped(disc(0, 0, 1, :ink).flat(), "-5,-2 5,-2").at(1.4 * gaze, 0)
  match self {
    :shut => group([curve("3,-3 5,-1 8,-3"), curve("3,-7 6,-8 9,-7", :slate)]).with_mirror_image()
    :drowsy => group([pupils, line("2,-3 8,-3").with_mirror_image()])
    :open => group([oval(5, -3, 3, 3, :pearl).with_mirror_image(), pupils.at(0, -1)])
    :popping => group([
      oval(6, -5, 5, 7, :pearl).with_mirror_image(),
      stamped(disc(0, 0, 1, :ink).flat(), "-6,-4 6,-4").at(3 * gaze, 0),
    ]).at(3 * gaze, 0)
  }
}

fn Mouth.drawing(self) -> Drawing {
  match self {
    :smile => curve("-6,9 -3,12 3,12 6,9")
    :straight => line("-3,12 3,12")
    :gaping => group([oval(0, 13, 4, 5, :ink).flat(), oval(0, 16, 2, 1, :pewter).flat()])
  }
}

fn Whiskers.drawing(self, shade: Shade, is_startled: Bool) -> Drawing {
  half = match self {
    :shaven => Drawing {}
    :handlebar => hose("1,0 6,2 11,0 12,-3", 2, shade)
    :walrus => blob("0,-2 6,-1 10,5 5,4 0,3", shade)
    :pencil => rod("2,1 7,2", 2, :ink).flat()
    :goatee => rod("1,0 7,1", 2, shade)
  }

  group([
    polygon("-3,15 3,15 0,22", shade)
      .at(0, if is_startled { 5 } else { 0 })
      .only_if(self == :goatee),
    half.turned(if is_startled { -25 } else { 0 }).with_mirror_image().at(0, 6),
  ])
}

fn Nose.drawing(self, turn: F64) -> Drawing {
  match self {
    :button => oval(0, 3, 2, 1.4, :silver)
    :bulb => oval(turn, 3, 4, 3, :silver)
    :long => hose("0,1 {5 * turn},4", 4, :silver)
  }
}
