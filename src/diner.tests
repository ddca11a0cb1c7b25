import ./dinner { Dinner }
import ./face { Hair }
import ./framing
import ./place_setting { on_plate }
import ./reading
import ./shade { Shade }
import ./sketch { sketch }
import ./stage

test "he looks twice, and only the second look shocks him" {
  looks = Pose.all.chunks_by(pose => pose.turn > 0.5).filter(poses => poses[0].turn > 0.5)
  expect looks.size == 2
  expect looks[0].all(pose => pose.shock == 0) and looks[1].all(pose => pose.shock > 0)
}

test "every diner gets through his double take" (seed: u64) {
  dinner = Dinner.new(seed)
  expect dinner.diner.double_take(dinner.dish, dinner.setting).size == 32
}

test "the top hat that seed 11 gives him stays below the top of the frame" {
  dinner = Dinner.new(11, :peas_and_carrots)
  room = dinner.setting.wide_scene()
  expect dinner.diner.hat == :topper
  for scene in dinner.diner.double_take(dinner.dish, dinner.setting) {
    expect scene.grays[..stage.width] == room.grays[..stage.width]
  }
}

test "no diner is cut off by the frame, and nor is his hat" {
  hat = each(Hat.all)
  has_monocle = each(false, true)
  diners = framing.every_face().map(face => Diner { face, hat, has_monocle })
  for step, pose in pose_in_each_frame() {
    expect framing.is_in_frame(group(diners.map(diner => diner.figure(pose, Beat { step }))))
  }
}

test "his hat leaps clear of him, and touches nothing else in the picture" {
  dish = each(Dish.all)
  dinner = Dinner.new(u64(Int(dish)), dish)
  face = Face { ..dinner.diner.face, hair: Hair.all[Int(dish) % Hair.all.size] }
  bare = Diner { ..dinner.diner, face, hat: :bare }.double_take(dish, dinner.setting)
  room = dinner.setting.wide_scene()
  neighbors = [0, -1, 1, -stage.width, stage.width]
  for hat in Hat.all.filter(hat => hat != :bare) {
    hatted = Diner { ..dinner.diner, face, hat }.double_take(dish, dinner.setting)

    // From the leap to the end.
    for step in 25..32 {
      hat_cells = cells_that_differ(hatted[step], bare[step])
      others = Set.of(cells_that_differ(bare[step], room))
      expect hat_cells.size > 250
      expect hat_cells.all(cell => neighbors.all(offset => not others.has(cell + offset)))
    }
  }
}

fn cells_that_differ(one: Scene, other: Scene) -> List<Int> {
  List.filled_by(stage.area, cell => cell).filter(cell => one.grays[cell] != other.grays[cell])
}

test "no result is cut off by the frame as it misbehaves beside him" {
  dish = each(Dish.all)
  for now in beat.all() {
    expect sketch(plate_beside_him(dish, now)).all(dab => {
      0 < stage.column(dab.cell) < stage.width - 1 and 0 < stage.row(dab.cell) < stage.height - 1
    })
  }
}

// The results that have words in them, and how often each is seen in the 16 frames of a loop.
table Label | dish: Dish        | word: Str | shade: Shade | sightings: Int {
  caw       | :kippers_and_slaw | "CAW!"    | :ink         | 12
  quack     | :quail_and_snacks | "QUACK!"  | :ink         | 10
  lost      | :rack_of_lamb     | "LOST"    | :ink         | 16
  query     | :rack_of_lamb     | "?"       | :pearl       | 16
  achoo     | :snow_peas        | "ACHOO!"  | :pearl       | 5
  ton       | :tea_and_buns     | "TON"     | :pearl       | 48
}

fn Label.times_read(self, art_at: fn(Beat) -> Drawing) -> Int {
  beat.all().sum(now => {
    picture = Scene.painted((_, _) => 0).plus(art_at(now))
    reading.times_shown(picture.grays, @word, @shade.gray)
  })
}

test "a result's words can be read in close-up" {
  label = each(Label.all)
  expect label.times_read(now => on_plate(dishes.as_said(label.dish, now))) == label.sightings
}

test "a result's words can be read beside him" {
  label = each(Label.all)
  expect label.times_read(now => plate_beside_him(label.dish, now)) == label.sightings
}
