// Tells a game where everything is on a takeout's sheets, and when to show it.
import json { Json }
import ./dinner { Dinner }
import ./film { Frame }
import ./key_color { KeyColor }
import ./running_order { Shot, frames_per_second }
import ./sheet { Scale, Sheet }
import ./stage
import ./takeout { Sprite }

data Atlas {
  ordered: Text,
  said: Text,
  seed: Text,  // As a number, many readers would round it.
  dignity: Text,
  fps: Int,
  frame: (Int, Int),
  key: (u8, u8, u8),
  sheets: Map<Text, Entry>,
  film: List<List<(Text, Int)>>,
}

data Entry { file: Text, columns: Int, loops: Bool, boxes: List<Bounds?> }

// The x, y, width and height of a box.
type Bounds = (Int, Int, Int, Int)

Atlas is Json

// `sheets` is what `takeout.pack` gave for this dinner.
pub fn text(dinner: Dinner, sheets: [Sheet], scale: Scale, key: KeyColor) -> Text {
  atlas = Atlas {
    ordered: dinner.dish.ordered,
    said: dinner.dish.said,
    seed: "{dinner.seed}",
    dignity: dinner.waiter.dignity.name,
    fps: frames_per_second,
    frame: (stage.width * scale, stage.height * scale),
    key: (key.red, key.green, key.blue),
    sheets: Map.of(Sprite.all, sprite => {
      (copy sprite.label, entry(sheets[Int(sprite)], sprite.loops, scale))
    }),
    film: Shot.all.flat_map(shot => List.filled_by(shot.length, tick => named_layers(shot, tick))),
  }

  json.encode(atlas) + "\n"
}

fn named_layers(shot: Shot, tick: Int) -> List<(Text, Int)> {
  takeout.layers(shot.reel, shot.first + tick % shot.count)
    .map(((sprite, frame)) => (copy sprite.label, frame))
}

fn entry(sheet: Sheet, loops: Bool, scale: Scale) -> Entry {
  boxes = sheet.frames.map(frame => box_around(frame, scale))
  Entry { file: "{sheet.name}.ppm", columns: sheet.columns, loops, boxes }
}

// The frame shows something at a column and a row that pass `is_at`.
spec fn shows_any(frame: Frame, is_at: fn(Int, Int) -> Bool) -> Bool {
  any cell, gray in frame.grays { not frame.is_clear(gray) and is_at(cell % 128, cell / 128) }
}

// The smallest box that holds all that the frame shows, in saved pixels.
fn box_around(frame: Frame, scale: Scale) -> Bounds? {
  claim (result is none) == not shows_any(frame, (_, _) => true)

  // Nothing shows outside the box, and something touches each of its sides.
  claim if result is some((x, y, width, height)) {
    not shows_any(frame, (column, _) => column * scale < x or (column + 1) * scale > x + width)
      and not shows_any(frame, (_, row) => row * scale < y or (row + 1) * scale > y + height)
      and shows_any(frame, (column, _) => column * scale == x)
      and shows_any(frame, (column, _) => (column + 1) * scale == x + width)
      and shows_any(frame, (_, row) => row * scale == y)
      and shows_any(frame, (_, row) => (row + 1) * scale == y + height)
  }

  var left = stage.width, top = stage.height, right = 0, bottom = 0
  for cell, gray in frame.grays {
    invariant if right == 0 {
      left == stage.width and top == stage.height and bottom == 0
    } else {
      shows_any(frame, (column, _) => column == left)
        and shows_any(frame, (column, _) => column + 1 == right)
        and shows_any(frame, (_, row) => row == top)
        and shows_any(frame, (_, row) => row + 1 == bottom)
    }

    if frame.is_clear(gray) { continue }
    left = min(left, stage.column(cell))
    top = min(top, stage.row(cell))
    right = max(right, stage.column(cell) + 1)
    bottom = max(bottom, stage.row(cell) + 1)
  }

  if right == 0 { return none }
  (left * scale, top * scale, (right - left) * scale, (bottom - top) * scale)
}
