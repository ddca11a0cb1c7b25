import ./dinner { Dinner }
import ./sketch { sketch }
import ./stage

test "he looks twice, and only the second look shocks him" {
  looks = Pose.all.chunks_by(pose => pose.turn > 0.5).filter(poses => poses[0].turn > 0.5)
  expect looks.size == 2
  expect looks[0].all(pose => pose.shock == 0) and looks[1].all(pose => pose.shock > 0)
}

test "every diner gets through his double take" (seed: u64) {
  dinner = Dinner.new(seed)
  expect dinner.diner.double_take(dinner.dish, dinner.setting).size == 32
}

test "no result is cut off by the frame as it misbehaves beside him" {
  dish = each(Dish.all)
  for now in beat.all() {
    expect sketch(plate_beside_him(dish, now)).all(dab => {
      0 < stage.column(dab.cell) < stage.width - 1 and 0 < stage.row(dab.cell) < stage.height - 1
    })
  }
}
