// Cuts the sheets together as one animated SVG, so that a browser can play the whole dinner.
// Only numbers go into the markup, so nothing needs escaping.
import ./film { Frame }
import ./running_order { Shot, frames_per_second }
import ./sheet { Sheet }
import ./stage

// The frames are stacked in a strip, which jumps past the window as film does past a gate.
// `sheets` is what `reels.shoot` gave.
pub fn svg(sheets: [Sheet]) -> Text {
  var strip = List<Text>(), jumps = List<Text>()
  for shot in Shot.all {
    for tick in 0..shot.length {
      jumps.push("0 {-(strip.size + tick % shot.count) * stage.height}")
    }

    for frame in shot.reel.frames(sheets)[shot.first..][..shot.count] {
      strip.push(picture(frame, strip.size * stage.height))
    }
  }

  """
    <svg xmlns="http://www.w3.org/2000/svg" viewBox="0 0 {stage.width} {stage.height}"
      style="background: black" shape-rendering="crispEdges">
    <svg width="{stage.width}" height="{stage.height}"><g>
    <animateTransform attributeName="transform" type="translate" calcMode="discrete"
      values="{jumps.join(";")}" dur="{jumps.size * 1000 / frames_per_second}ms"
      repeatCount="indefinite"/>
    {strip.join("")}</g></svg></svg>
    """
}

fn picture(frame: Frame, top: Int) -> Text {
  var paths = List<Text>()
  for gray, path in paths_by_gray(frame.grays) {
    paths.push("<path fill='#{gray.hex(2).repeat(3)}' d='{path}'/>")
  }

  "<g transform='translate(0 {top})'>{paths.join("")}</g>\n"
}

// Returns a path for each gray, with a rectangle for each run of it, which the fill closes.
// Strokes would be shorter, but a browser fades one that's thinner than a pixel of the screen.
fn paths_by_gray(grays: [u8]) -> Map<u8, Text> {
  var paths = Map<u8, Text>()
  for y, row in grays.chunks(stage.width) {
    var x = 0
    for run in row.chunks_by(gray => gray) {
      paths.get_or_insert(run[0], "").add("M{x} {y}h{run.size}v1h-{run.size}")
      x += run.size
    }
  }

  paths
}
