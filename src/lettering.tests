import ./film { Scene }
import ./reading { Area }

test "every character in the font reads as itself" {
  for character, _ in font {
    text = "H{character}H"
    page = Scene.painted((_, _) => 0).plus(lettered(text, :pearl).at(2, 2))
    area = Area { left: 0, top: 0, right: 30, bottom: 20 }
    expect reading.lines_in(page.grays, area, gray => gray > 0) == [text]
  }
}
