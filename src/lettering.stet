// Sets text in a bitmap font. Capitals are seven pixels tall, or five in a drawing that has shrunk.
import ./drawing { Caption, Drawing, Point }
import ./shade { Shade }

// Each paragraph is a line of characters, and then their pictures side by side.
const font_chart: Str = embed "font.txt"
const small_font_chart: Str = embed "small_font.txt"

data Glyph { width: Int, pixels: List<(Int, Int)> }
data Font { height: Int, glyphs: Map<Char, Glyph> }

const font: Font = Font { height: 7, glyphs: parse_glyphs(font_chart) }
const small_font: Font = Font { height: 5, glyphs: parse_glyphs(small_font_chart) }

fn parse_glyphs(chart: Str) -> Map<Char, Glyph> {
  var glyphs = Map.of_pairs([(Char(' '), Glyph { width: 2, pixels: [] })])
  for paragraph in chart.trim().split_text("\n\n") {
    lines = paragraph.lines()
    for index, letter in lines[0].replace(" ", "").char_list() {
      rows = lines[1..].map(line => line.words().get(index) else panic("each row is complete"))
      var inked = List<(Int, Int)>()
      for y, row in rows {
        for x, pixel in row.bytes {
          if pixel == '#' { inked.push((x, y)) }
        }
      }

      glyphs[letter] = Glyph { width: rows[0].size, pixels: inked }
    }
  }

  glyphs
}

fn Font.glyph(self, letter: Char) -> read Glyph {
  @glyphs.get(letter) else panic("the font has every letter")
}

fn Font.width_of(self, text: Str) -> Int {
  text.char_list().sum(letter => @glyph(letter).width + 1) - 1
}

fn Font.pixels(self, text: Str) -> List<(Int, Int)> {
  var inked = List<(Int, Int)>(), left = -@width_of(text) / 2
  for letter in text.chars {
    glyph = @glyph(letter)
    for (x, y) in glyph.pixels { inked.push((left + x, y - @height / 2)) }
    left += glyph.width + 1
  }

  inked
}

// The pixels of a caption's letters, measured from its middle.
pub fn pixels(caption: Caption) -> List<(Int, Int)> {
  if caption.scale < 1 { small_font.pixels(caption.text) } else { font.pixels(caption.text) }
}

pub fn width_of(text: Str) -> Int { font.width_of(text) }

// The origin is at the top, in the middle.
pub fn centered(text: Str, shade: Shade) -> Drawing {
  Drawing {
    marks: [:caption(Caption { text, middle: Point { x: 0, y: F64(font.height / 2) }, shade })],
  }
}

// The origin is at the top left.
pub fn lettered(text: Str, shade: Shade) -> Drawing {
  centered(text, shade).at(F64(width_of(text) / 2), 0)
}

// Breaks text between words. A word that's wider than `width` gets a line to itself.
pub fn wrapped(text: Str, width: Int) -> List<Text> {
  var lines = List<Text>()
  for word in text.words() {
    if lines.last() is some(last) and width_of("{last} {word}") <= width {
      lines[lines.size - 1].add(" {word}")
    } else {
      lines.push(word)
    }
  }

  lines
}

expect width_of("Hi, sir") == 5 + 1 + 2 + 2 + 4 + 1 + 3 + 6
expect font.pixels("l!").size == 7 + 6
expect wrapped("no no no", width_of("no no")) == ["no no", "no"]
expect wrapped("parrots on toast", 1) == ["parrots", "on", "toast"]
