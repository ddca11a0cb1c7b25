import ./dinner { Dinner }
import ./reels { Reel }

test "runs of one gray become rectangles" {
  var grays = List.filled(2 * stage.width, u8(8))
  grays[stage.width + 5] = 200
  expect paths_by_gray(grays)
    == Map.of_pairs([(u8(8), "M0 0h128v1h-128M0 1h5v1h-5M6 1h122v1h-122"), (200, "M5 1h1v1h-1")])
}

test "the film shows every shot for its length, and never cuts a loop short" {
  sheets = reels.shoot(Dinner.new(1))
  shots = Shot.all
  expect shots.all(shot => shot.length % shot.count == 0)
  expect shots.sum(shot => shot.length) == 300

  text = svg(sheets)
  expect text.count("<g transform") == shots.sum(shot => shot.count)
  expect text.count(";") + 1 == shots.sum(shot => shot.length)
  expect text.contains("values=\"0 0;0 -96;0 -192;0 -288;0 0;")
}

test "the film leaves out no frame of any reel" {
  sheets = reels.shoot(Dinner.new(1))
  for reel in Reel.all {
    shots = Shot.all.filter(shot => shot.reel == reel)
    shown = shots.flat_map(shot => List.filled_by(shot.count, frame => shot.first + frame))
    expect Set.of(shown) == Set.of(List.filled_by(reel.frames(sheets).size, frame => frame))
  }
}
