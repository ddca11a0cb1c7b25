// The diner looks at his plate, looks away content, and then it sinks in.
import ./beat { Beat }
import ./dishes/dishes
import ./drawing { Drawing, blob, block, curve, group, line, oval, polygon, ring, rod }
import ./face { Expression, Eyes, Face, Mouth }
import ./film { Scene }
import ./lettering { lettered }
import ./menu { Dish }
import ./place_setting { PlaceSetting }

pub type Hat = bare | bowler | boater | topper
pub data Diner { face: Face, hat: Hat, has_monocle: Bool }

// The double take, pose by pose. `shock` is how far he has left his seat.
table Pose     | frames: Size | turn: F64 | eyes: Eyes | mouth: Mouth | shock: F64 | thought: Str {
  waiting      | 3            | -0.5      | :shut      | :smile       | 0          | ""
  turning      | 1            | 0.2       | :drowsy    | :smile       | 0          | ""
  glancing     | 4            | 0.8       | :drowsy    | :smile       | 0          | ""
  turning_away | 1            | 0.2       | :shut      | :smile       | 0          | ""
  content      | 5            | -0.8      | :shut      | :smile       | 0          | ""
  stirring     | 2            | -0.8      | :drowsy    | :straight    | 0          | ""
  wondering    | 4            | -0.8      | :open      | :straight    | 0          | "?"
  dreading     | 2            | -0.3      | :open      | :straight    | 0          | "??"
  daring       | 2            | 0.3       | :open      | :straight    | 0          | "???"
  seeing       | 1            | 1         | :popping   | :straight    | 0.4        | ""
  leaping      | 1            | 1         | :popping   | :gaping      | 0.8        | "!"
  aghast       | 6            | 1         | :popping   | :gaping      | 1          | "!!!"
}

fn pose_in_each_frame() -> List<Pose> { Pose.all.flat_map(pose => List.filled(pose.frames, pose)) }

// The dish misbehaves beside him throughout.
pub fn Diner.double_take(self, dish: Dish, setting: PlaceSetting) -> List<Scene> {
  acting = @acting()
  room = setting.wide_scene()
  List.filled_by(acting.size, step => {
    room.plus(acting[step]).plus(plate_beside_him(dish, Beat { step }))
  })
}

// Him and his thoughts, in each frame of the double take.
pub fn Diner.acting(self) -> List<Drawing> {
  poses = pose_in_each_frame()
  List.filled_by(poses.size, step => {
    group([@figure(poses[step], Beat { step }), lettered(poses[step].thought, :pearl).at(66, 18)])
  })
}

pub fn plate_beside_him(dish: Dish, now: Beat) -> Drawing {
  plate = group([oval(0, 0, 31, 8, :pearl), oval(0, 0, 25, 5, :silver).flat()])
  group([plate, dishes.as_said(dish, now).scaled(0.56)]).at(94, 84)
}

// All of him and all that he wears or holds, in his place on the stage. He's drawn from where he
// meets the table.
fn Diner.figure(self, pose: Pose, now: Beat) -> Drawing {
  shiver = if pose == :aghast { F64(now.step % 2) } else { 0 }
  nod = if pose is :glancing | :content { 2 * now.hop(4) } else { 0 }
  rise = 5 * pose.shock
  flight = hat_flight(pose)
  head = group([
    @face.head(Expression { turn: pose.turn, eyes: pose.eyes, mouth: pose.mouth, hair_lift: rise }),
    monocle(pose).only_if(@has_monocle),
    @hat.drawing().turned(flight.tilt).at(flight.across, -13 - flight.up),
  ])

  group([
    polygon("-23,0 -21,{-15 - rise} -10,{-22 - rise} 10,{-22 - rise} 21,{-15 - rise} 23,0", :coal),
    polygon("-9,-22 9,-22 12,-10 0,-2 -12,-10", :pearl).at(0, -rise),
    head.at(shiver, nod - 37 - rise),
    in_fist(fork()).turned(-14 * pose.shock).at(-23, 1 - 2 * rise + shiver),
    in_fist(knife()).turned(14 * pose.shock).at(23, 1 - 2 * rise - shiver),
  ]).at(34, 79)
}

// How far the hat is from its place on his head, in pixels and degrees.
data Flight { across: F64, up: F64, tilt: F64 }

// There's no room above him once he has risen, so it sails over his exclamation marks.
table hat_flight(pose: Pose) -> Flight {
  :seeing  => Flight { across: 9, up: 7, tilt: 12 }
  :leaping => Flight { across: 44, up: 5, tilt: 35 }
  :aghast  => Flight { across: 48, up: 2, tilt: 45 }
  else     => Flight { across: 0, up: 0, tilt: 0 }
}

fn Hat.drawing(self) -> Drawing {
  match self {
    :bare => Drawing {}
    :bowler =>
      group([blob("-11,0 -9,-9 0,-12 9,-9 11,0", :coal), rod("-16,-1 -12,1 12,1 16,-1", 2, :coal)])
    :boater => group([
      block(-11, -8, 11, 0, :silver),
      block(-11, -3, 11, -1, :coal).flat(),
      rod("-19,0 19,0", 2, :silver),
    ])
    :topper => group([
      polygon("-11,-14 11,-14 9,0 -9,0", :coal),
      block(-9, -3, 9, -2, :pewter).flat(),
      rod("-16,-1 -12,1 12,1 16,-1", 2, :coal),
    ])
  }
}

fn monocle(pose: Pose) -> Drawing {
  x = 5 + 4 * pose.turn + 15 * pose.shock
  y = -3 + 12 * pose.shock
  group([ring(5, 1, :ink).flat().at(x, y), curve("{x + 3},{y + 4} {x + 4},{y + 13} 10,22")])
}

fn in_fist(utensil: Drawing) -> Drawing {
  group([
    utensil,
    oval(0, -3, 4, 4, :pearl),
    line("-3,-4 1,-4", :slate),
    line("-3,-2 1,-2", :slate),
  ])
}

fn fork() -> Drawing {
  group([rod("0,0 0,-21", 1, :pearl), rod("-2,-21 -2,-16 2,-16 2,-21", 1, :pearl).joined()])
}

fn knife() -> Drawing { polygon("0,0 0,-22 2,-20 3,-12 1,-10 1,0", :silver) }
