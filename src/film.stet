// The camera: it takes scenes, and gives flickering frames, or steady ones for a takeout.
import random { Rng }
import ./drawing { Drawing }
import ./serving { Serving }
import ./shade { Shade }
import ./sketch { sketch }
import ./stage

type Grays = List<u8> where it.size == stage.area

// What's in front of the camera, evenly lit.
pub type Scene { pub readonly grays: Grays }

pub fn Scene.painted(gray_at: fn(Int, Int) -> u8) -> Scene {
  Scene { grays: List.filled_by(stage.area, cell => gray_at(stage.column(cell), stage.row(cell))) }
}

pub fn Scene.plus(take self, art: Drawing) -> Scene {
  claim every cell, gray in result.grays {
    gray == (old @grays)[cell] or sketch(art).any(dab => dab.cell == cell)
  }

  for dab in sketch(art) { @grays[dab.cell] = dab.shade.gray }
  self
}

pub type Frame { pub readonly grays: Grays, is_cut_out: Bool = false }

// What a cut-out holds wherever there's nothing. No shade is this dark.
const blank: u8 = 0

// Whether a pixel of this gray lets the layer behind show through.
pub fn Frame.is_clear(self, gray: u8) -> Bool { @is_cut_out and gray == blank }

// How many of the frame's pixels have exactly this shade's gray.
pub spec fn Frame.count(self, shade: Shade) -> Int { @grays.count(gray => gray == shade.gray) }

// The frame has just this food, each pixel in its place.
pub spec fn Frame.serves(self, food: Serving) -> Bool {
  every cell in 0..stage.area {
    if food.cells[cell] is some(shade) { @grays[cell] == shade.gray } else { @grays[cell] % 2 == 0 }
  }
}

// Each of the frame's pixels is either in one of the six shades or clear, and never both.
pub spec fn Frame.has_only_shades(self) -> Bool {
  every gray in @grays { @is_clear(gray) == not is_food(gray) }
}

// Wherever there's no food, the frame has the scene's own pixel, but for seven specks of dust.
pub spec fn Frame.is_set_in(self, scene: Scene) -> Bool {
  range_list(0, stage.area).count(cell => {
    not is_food(@grays[cell]) and not is_flicker(@grays[cell], scene, cell)
  }) <= 7
}

// The frame is the scene and nothing else, so it has no food to hide any of it.
pub spec fn Frame.shows(self, scene: Scene) -> Bool {
  @is_set_in(scene) and every gray in @grays { gray % 2 == 0 }
}

spec fn is_food(gray: u8) -> Bool { Shade.all.any(shade => shade.gray == gray) }

// The lamp is at 94 to 102 percent, a scratch adds 18, and making a gray even may take 1.
spec fn is_flicker(gray: Int, scene: Scene, cell: Int) -> Bool {
  0 <= cell < stage.area and lit(scene, cell, 94) - 1 <= gray <= lit(scene, cell, 102) + 18
}

spec fn lit(scene: Scene, cell: stage.Cell, lamp_percent: Int) -> Int {
  Int(scene.grays[cell]) * lamp_percent * vignette_percent(cell) / 10_000
}

// The lamp wavers and the film is scratched, but it never slips in the gate, so frames line up.
pub fn shoot(scene: Scene, edit rng: Rng) -> Frame {
  claim result.shows(scene)

  lamp_percent = rng.between(94, 102)
  var grays = List.filled_by(stage.area, cell => {
    Int(scene.grays[cell]) * lamp_percent * vignette_percent(cell) / 10_000
  })

  if rng.below(3) == 0 { scratch(edit grays, edit rng) }
  for speck in 0..rng.between(2, 7) {
    invariant range_list(0, stage.area)
        .count(cell => not is_flicker(even_gray(grays[cell]), scene, cell))
      <= speck

    grays[rng.below(stage.area)] += rng.between(-60, 70)
  }

  Frame { grays: grays.map(gray => even_gray(gray)) }
}

// The food is laid over the flicker, and only the food has odd grays. So counting a gray in the
// frame counts the food.
pub fn shoot_food(scene: Scene, food: Serving, edit rng: Rng) -> Frame {
  claim every shade: Shade { result.count(shade) == food.count(shade) }
  claim result.serves(food) and result.is_set_in(scene)

  scenery = shoot(scene, edit rng)
  var grays = List<u8>()
  for cell, held in food.cells {
    // The scenery is even, so it adds nothing to a shade's count.
    invariant every shade: Shade {
      grays.count(gray => gray == shade.gray) == food.cells[..cell].count(other => other == shade)
    }

    grays.push(held?.gray else scenery.grays[cell])
  }

  Frame { grays }
}

// The scene just as it is, with no flicker, scratches, dust or dark corners.
pub fn still(scene: Scene) -> Frame { Frame { grays: scene.grays } }

// The drawing alone, with the rest of the frame clear.
pub fn cut_out(art: Drawing) -> Frame {
  claim result.has_only_shades()

  var grays = List.filled(stage.area, blank)
  for dab in sketch(art) { grays[dab.cell] = dab.shade.gray }
  Frame { grays, is_cut_out: true }
}

pub fn cut_out_food(food: Serving) -> Frame {
  claim every shade: Shade { result.count(shade) == food.count(shade) }
  claim result.has_only_shades()

  Frame { grays: food.cells.map(held => held?.gray else blank), is_cut_out: true }
}

// Anything brighter than white burns out, as it does on film.
fn even_gray(gray: Int) -> u8 { u8(gray.clamp(0, 255) / 2 * 2) }

// Darkens the corners in dithered steps.
fn vignette_percent(cell: stage.Cell) -> Int {
  claim 46 <= result <= 100

  (x, y) = (stage.column(cell), stage.row(cell))
  across = (2 * x + 1 - stage.width) * 100 / stage.width
  down = (2 * y + 1 - stage.height) * 100 / stage.height
  steps = max(across * across + down * down - 7_500 + (x + y) % 2 * 600, 0) / 2_000
  100 - 9 * steps
}

fn scratch(edit grays: [Int], edit rng: Rng) {
  require grays.size == stage.area
  claim every cell, gray in grays { (old grays)[cell] <= gray <= (old grays)[cell] + 18 }

  x = rng.below(stage.width)
  top = rng.below(stage.height / 2)
  for y in top..rng.between(top + 20, stage.height) {
    invariant every cell, gray in grays {
      (old grays)[cell] <= gray <= (old grays)[cell] + if cell < y * stage.width { 18 } else { 0 }
    }

    grays[y * stage.width + x] += 18
  }
}

test "the film flickers, but the picture stays where it is" (seed: Int) {
  scene = Scene.painted((x, _) => if x < 64 { 0 } else { 240 })
  var rng = random.new(seed)
  frames = List.filled_by(8, _ => shoot(scene, edit rng))
  expect frames.any(frame => frame.grays != frames[0].grays)
  for frame in frames {
    expect every cell in 0..stage.area { frame.grays[cell] % 2 == 0 }
    left_of_edge = List.filled_by(stage.height, y => frame.grays[y * stage.width + 63])
    right_of_edge = List.filled_by(stage.height, y => frame.grays[y * stage.width + 64])
    expect left_of_edge.count(gray => gray > 100) <= 1
    expect right_of_edge.count(gray => gray < 100) <= 1
  }
}
