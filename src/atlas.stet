// Tells a game where everything is on a takeout's sheets, and when to show it.
import json { Json }
import ./dinner { Dinner }
import ./film { Frame }
import ./running_order { Shot, frames_per_second }
import ./sheet { Scale, Sheet }
import ./stage
import ./takeout { Sprite }

data Atlas {
  ordered: Text,
  said: Text,
  seed: Text,  // As a number, many readers would round it.
  dignity: Text,
  fps: Int,
  frame: (Int, Int),
  sheets: Map<Text, Entry>,
  film: List<List<(Text, Int)>>,
}

data Entry { file: Text, columns: Int, loops: Bool, boxes: List<Bounds?> }

// The x, y, width and height of a box.
type Bounds = (Int, Int, Int, Int)

Atlas is Json

// `sheets` is what `takeout.pack` gave for this dinner.
pub fn text(dinner: Dinner, sheets: [Sheet], scale: Scale) -> Text {
  atlas = Atlas {
    ordered: dinner.dish.ordered,
    said: dinner.dish.said,
    seed: "{dinner.seed}",
    dignity: dinner.waiter.dignity.name,
    fps: frames_per_second,
    frame: (stage.width * scale, stage.height * scale),
    sheets: Map.of(Sprite.all, sprite => {
      (copy sprite.label, entry(sheets[Int(sprite)], sprite.loops, scale))
    }),
    film: Shot.all.flat_map(shot => List.filled_by(shot.length, tick => named_layers(shot, tick))),
  }

  json.encode(atlas) + "\n"
}

fn named_layers(shot: Shot, tick: Int) -> List<(Text, Int)> {
  takeout.layers(shot.reel, shot.first + tick % shot.count)
    .map(((sprite, frame)) => (copy sprite.label, frame))
}

fn entry(sheet: Sheet, loops: Bool, scale: Scale) -> Entry {
  boxes = sheet.frames.map(frame => box_around(frame, scale))
  Entry { file: "{sheet.name}.ppm", columns: sheet.columns, loops, boxes }
}

// The smallest box that holds all that the frame shows, in saved pixels.
fn box_around(frame: Frame, scale: Scale) -> Bounds? {
  var left = stage.width, top = stage.height, right = 0, bottom = 0
  for cell, gray in frame.grays {
    if frame.is_clear(gray) { continue }
    left = min(left, stage.column(cell))
    top = min(top, stage.row(cell))
    right = max(right, stage.column(cell) + 1)
    bottom = max(bottom, stage.row(cell) + 1)
  }

  if right == 0 { return none }
  (left * scale, top * scale, (right - left) * scale, (bottom - top) * scale)
}
