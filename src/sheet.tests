import random
import ./film { Scene }

test "each pixel of each frame is in its place on the sheet" {
  scale = each(1, 3)
  var rng = random.new(1)
  frames = List.filled_by(6, index => {
    film.shoot(Scene.painted((x, y) => u8((7 * x + 13 * y + 40 * index) % 256)), edit rng)
  })

  picture = Sheet { name: "test", columns: 3, frames }.ppm(scale)
  header = "P6\n{384 * scale} {192 * scale}\n255\n"
  pixels = picture.strip_prefix(header) else panic("the header is wrong")
  expect pixels.size == 3 * 384 * 192 * scale * scale
  for index, byte in pixels {
    x = index / 3 % (384 * scale) / scale
    y = index / 3 / (384 * scale) / scale
    expect byte == frames[y / 96 * 3 + x / 128].grays[y % 96 * 128 + x % 128]
  }
}
