// Sets text in a small bitmap font. Capitals are seven pixels tall.
import ./drawing { Drawing, dots, group }
import ./shade { Shade }

// Each paragraph is a line of characters, and then their pictures side by side.
const font_chart: Str = embed "font.txt"

data Glyph { width: Int, path: Text }

const font: Map<Char, Glyph> = parse_font(font_chart)

fn parse_font(chart: Str) -> Map<Char, Glyph> {
  var glyphs = Map.of_pairs([(Char(' '), Glyph { width: 2, path: "" })])
  for paragraph in chart.trim().split_text("\n\n") {
    lines = paragraph.lines()
    for index, letter in lines[0].replace(" ", "").char_list() {
      rows = lines[1..].map(line => line.words().get(index) else panic("each row is complete"))
      var path = ""
      for y, row in rows {
        for x, pixel in row.bytes {
          if pixel == '#' { path.add("{x},{y} ") }
        }
      }

      glyphs[letter] = Glyph { width: rows[0].size, path }
    }
  }

  glyphs
}

fn glyph(letter: Char) -> read Glyph { font.get(letter) else panic("the font has every letter") }

pub fn width_of(text: Str) -> Int { text.char_list().sum(letter => glyph(letter).width + 1) - 1 }

// The origin is at the top left.
pub fn lettered(text: Str, shade: Shade) -> Drawing {
  var letters = List<Drawing>(), x = 0
  for letter in text.chars {
    letters.push(dots(glyph(letter).path, shade).at(F64(x), 0))
    x += glyph(letter).width + 1
  }

  group(letters)
}

// The origin is at the top, in the middle.
pub fn centered(text: Str, shade: Shade) -> Drawing {
  lettered(text, shade).at(F64(-width_of(text) / 2), 0)
}

// Breaks text between words. A word that's wider than `width` gets a line to itself.
pub fn wrapped(text: Str, width: Int) -> List<Text> {
  var lines = List<Text>()
  for word in text.words() {
    if lines.last() is some(last) and width_of("{last} {word}") <= width {
      lines[lines.size - 1].add(" {word}")
    } else {
      lines.push(word)
    }
  }

  lines
}

expect width_of("Hi, sir") == 5 + 1 + 2 + 2 + 4 + 1 + 3 + 6
expect lettered("l!", :ink).marks.size == 7 + 6
expect wrapped("no no no", width_of("no no")) == ["no no", "no"]
expect wrapped("parrots on toast", 1) == ["parrots", "on", "toast"]
