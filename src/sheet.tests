import random
import ./drawing { dots, group }
import ./film { Scene }
import ./key_color { Color }

test "each pixel of each frame is in its place on the sheet" {
  scale = each(1, 3)
  var rng = random.new(1)
  frames = List.filled_by(6, index => {
    film.shoot(Scene.painted((x, y) => u8((7 * x + 13 * y + 40 * index) % 256)), edit rng)
  })

  picture = Sheet { name: "test", columns: 3, frames }.ppm(scale, key: none)
  header = "P6\n{384 * scale} {192 * scale}\n255\n"
  pixels = picture.strip_prefix(header) else panic("the header is wrong")
  expect pixels.size == 3 * 384 * 192 * scale * scale
  for index, byte in pixels {
    x = index / 3 % (384 * scale) / scale
    y = index / 3 / (384 * scale) / scale
    expect byte == frames[y / 96 * 3 + x / 128].grays[y % 96 * 128 + x % 128]
  }
}

test "a cut-out is on the key color, and a still has none, even where it's black" {
  scale = each(1, 3)
  (red, green, blue): (u8, u8, u8) = each((255, 0, 255), (30, 144, 255), (0, 0, 0), (48, 48, 48))
  frames = [
    film.cut_out(group([dots("0,0", :ink), dots("127,95", :pearl)])),
    film.still(Scene.painted((x, _) => u8(x))),
  ]

  picture = Sheet { name: "test", columns: 2, frames }.ppm(scale, Color { red, green, blue })
  for index, pixel in picture.last_items(3 * 256 * 96 * scale * scale).chunks(3) {
    wanted: [u8; 3] = match (index % (256 * scale) / scale, index / (256 * scale) / scale) {
      (0, 0) => [21; 3]
      (127, 95) => [247; 3]
      (x, _) if x >= 128 => [u8(x - 128); 3]
      else => [red, green, blue]
    }

    expect pixel == wanted
  }
}
