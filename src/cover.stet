// The waiter's hand lifts the cover off the plate.
import ./drawing { Drawing, block, blob, curve, disc, group, hose, oval, polygon, rod, stamped }
import ./film { Scene }
import ./place_setting { on_plate }
import ./serving { Serving }
import ./sketch { Dab, sketch }
import ./stage
import ./waiter { Dignity }

// How high the cover is in each frame. A waiter with less dignity has a false start.
const smooth_lift = [0.0, 0, 1, 3, 6, 10, 15, 21, 28, 36, 45, 55, 66, 78, 92, 120]
const fumbled_lift = [0.0, 0, 5, 13, 17, 8, 0, 2, 0, 8, 20, 35, 52, 70, 90, 120]

// How many frames it takes to come off.
pub const length = smooth_lift.size

// Returns each frame's scenery, and the food that can be seen in it.
pub fn unveiling(table: Scene, food: Serving, dignity: Dignity) -> List<(Scene, Serving)> {
  claim result.size == 16
  claim every frame, moment in result { moment.0 == table.plus(lifted(dignity, frame)) }

  List.filled_by(length, frame => {
    cover = lifted(dignity, frame)
    (table.plus(cover), seen_below(sketch(cover), food))
  })
}

// The cover and the hand, where they are in this frame.
pub fn lifted(dignity: Dignity, frame: Int) -> Drawing {
  lift = if dignity is :impeccable | :flustered { smooth_lift[frame] } else { fumbled_lift[frame] }
  tilt = min(lift / 20, 1) * (dignity.wobble / 2 * F64(frame % 3 - 1) - 4)
  on_plate(cover_in_hand().turned(tilt).at(0, -lift))
}

// Food shows only below the cover's rim, so that a tall dish never pokes through the dome.
fn seen_below(cover: [Dab], food: Serving) -> Serving {
  var rim = List.filled(stage.width, -1)
  for dab in cover { rim[stage.column(dab.cell)] = stage.row(dab.cell) }

  var seen = List<Dab>()
  for cell, held in food.cells {
    if held is some(shade) and stage.row(cell) > rim[stage.column(cell)] {
      seen.push(Dab { cell, shade, light: 0 })
    }
  }

  Serving.of(seen)
}

fn cover_in_hand() -> Drawing {
  group([
    blob("-58,0 -52,-24 -32,-45 0,-52 32,-45 52,-24 58,0 36,12 0,15 -36,12", :silver),
    blob("30,-42 49,-23 55,0 40,8 43,-16", :pewter).flat(),
    hose("-45,-12 -39,-28 -25,-40", 4, :pearl).flat(),
    disc(-17, -44, 1.4, :pearl).flat(),
    hose("-58,0 -50,8 -30,14 0,16 30,14 50,8 58,0", 3, :pearl),
    block(-2, -55, 2, -52, :pewter),
    disc(0, -58, 4, :pearl),
    rod("24,-68 70,-84", 13, :coal),
    polygon("15,-70 20,-72 24,-61 19,-59", :pearl),
    oval(9, -64, 8, 5, :pearl),
    stamped(rod("0,0 -2,5", 3, :pearl), "11,-62 7,-63 3,-64"),
    curve("9,-67 14,-67", :pewter),
  ])
}
