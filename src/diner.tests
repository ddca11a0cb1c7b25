import ./dinner { Dinner }
import ./face { Hair }
import ./framing
import ./looking { cells_that_differ }
import ./stage

test "he looks twice, and only the second look shocks him" {
  looks = Pose.all.chunks_by(pose => pose.turn > 0.5).filter(poses => poses[0].turn > 0.5)
  expect looks.size == 2
  expect looks[0].all(pose => pose.shock == 0) and looks[1].all(pose => pose.shock > 0)
}

test "every diner gets through his double take" (seed: u64) {
  dinner = Dinner.new(seed)
  expect dinner.diner.double_take(dinner.dish, dinner.setting).size == 32
}

test "the top hat that seed 11 gives him stays below the top of the frame" {
  dinner = Dinner.new(11, :peas_and_carrots)
  room = dinner.setting.wide_scene()
  expect dinner.diner.hat == :topper
  for scene in dinner.diner.double_take(dinner.dish, dinner.setting) {
    expect scene.grays[..stage.width] == room.grays[..stage.width]
  }
}

test "no diner is cut off by the frame, and nor is his hat" {
  hat = each(Hat.all)
  has_monocle = each(false, true)
  diners = framing.every_face().map(face => Diner { face, hat, has_monocle })
  for step, pose in pose_in_each_frame() {
    expect framing.is_in_frame(group(diners.map(diner => diner.figure(pose, Beat { step }))))
  }
}

test "his hat leaps clear of him, and touches nothing else in the picture" {
  dish = each(Dish.all)
  dinner = Dinner.new(u64(Int(dish)), dish)
  face = Face { ..dinner.diner.face, hair: Hair.all[Int(dish) % Hair.all.size] }
  bare = Diner { ..dinner.diner, face, hat: :bare }.double_take(dish, dinner.setting)
  room = dinner.setting.wide_scene()
  neighbors = [0, -1, 1, -stage.width, stage.width]
  for hat in Hat.all.filter(hat => hat != :bare) {
    hatted = Diner { ..dinner.diner, face, hat }.double_take(dish, dinner.setting)

    // From the leap to the end.
    for step in 25..32 {
      hat_cells = cells_that_differ(hatted[step], bare[step])
      others = Set.of(cells_that_differ(bare[step], room))
      expect hat_cells.size > 250
      expect hat_cells.all(cell => neighbors.all(offset => not others.has(cell + offset)))
    }
  }
}
