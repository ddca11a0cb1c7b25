import ./dinner { Dinner }

test "he looks twice, and only the second look shocks him" {
  looks = Pose.all.chunks_by(pose => pose.turn > 0.5).filter(poses => poses[0].turn > 0.5)
  expect looks.size == 2
  expect looks[0].all(pose => pose.shock == 0) and looks[1].all(pose => pose.shock > 0)
}

test "every diner gets through his double take" (seed: u64) {
  dinner = Dinner.new(seed)
  expect dinner.diner.double_take(dinner.dish, dinner.setting).size == 32
}
