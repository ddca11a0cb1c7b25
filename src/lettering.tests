import ./looking { on_black }
import ./reading { Area }

test "every character in the font reads as itself" {
  for character, _ in font.glyphs {
    text = "H{character}H"
    page = on_black(lettered(text, :pearl).at(2, 2))
    area = Area { left: 0, top: 0, right: 30, bottom: 20 }
    expect reading.lines_in(page.grays, area, gray => gray > 0) == [text]
  }
}

type Percent = Int where 10 <= it <= 300

test "a word can be read whatever is done to the drawing that it's in" (
  size: Percent,
  height: Percent,
  degrees: i16,
  is_mirrored: Bool,
) {
  for character in "ABCDEFGHIJKLMNOPQRSTUVWXYZ!?".chars {
    word = "H{character}H"
    art = centered(word, :pearl)
      .scaled(F64(size) / 100)
      .stretched(if is_mirrored { -1 } else { 1 }, F64(height) / 100)
      .turned(F64(degrees))

    page = on_black(art.at(64, 48))
    expect reading.times_shown(page.grays, word, Shade.pearl.gray) == 1
  }
}
