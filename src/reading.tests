// Reads the lettering in a picture, as a viewer would. It shares nothing with src/lettering.stet.
import ./stage

// What each character looks like, checked by eye. This isn't read from font.txt, since a letter
// that was mislabeled there would then be read back as the one that was meant.
const eye_chart = """
  A B C D E F G H I J K L M
  ..#.. ####. .###. ####. ##### ##### .###. #...# ### ..### #...# #... #.....#
  .#.#. .#..# #...# .#..# .#..# .#..# #...# #...# .#. ...#. #..#. #... ##...##
  #...# .#..# #.... .#..# .#... .#... #.... #...# .#. ...#. #.#.. #... #.#.#.#
  #...# .###. #.... .#..# .###. .###. #..## ##### .#. ...#. ##... #... #..#..#
  ##### .#..# #.... .#..# .#... .#... #...# #...# .#. ...#. #.#.. #... #.....#
  #...# .#..# #...# .#..# .#..# .#... #...# #...# .#. #..#. #..#. #..# #.....#
  #...# ####. .###. ####. ##### ###.. .###. #...# ### .##.. #...# #### #.....#

  N O P Q R S T U V W X Y Z
  #...# .###. ####. .###. ####. .#### ##### #...# #...# #.....# #...# #...# #####
  ##..# #...# .#..# #...# .#..# #...# #.#.# #...# #...# #.....# #...# #...# #...#
  ##..# #...# .#..# #...# .#..# #.... ..#.. #...# #...# #..#..# .#.#. .#.#. ...#.
  #.#.# #...# .###. #...# .###. .###. ..#.. #...# #...# #..#..# ..#.. ..#.. ..#..
  #..## #...# .#... #...# .#.#. ....# ..#.. #...# .#.#. #.#.#.# .#.#. ..#.. .#...
  #..## #...# .#... #.#.# .#..# #...# ..#.. #...# .#.#. ##...## #...# ..#.. #...#
  #...# .###. ###.. .###. ##..# ####. .###. .###. ..#.. #.....# #...# .###. #####
  ..... ..... ..... ...## ..... ..... ..... ..... ..... ....... ..... ..... .....

  a b c d e f g h i j k l m
  .... #... ... ...# .... .## .... #... # .# #... #. .....
  .... #... ... ...# .... #.. .... #... . .. #... #. .....
  .##. ###. .## .### .##. ### .### ###. # .# #..# #. ####.
  ...# #..# #.. #..# #..# #.. #..# #..# # .# #.#. #. #.#.#
  .### #..# #.. #..# #### #.. #..# #..# # .# ##.. #. #.#.#
  #..# #..# #.. #..# #... #.. #..# #..# # .# #.#. #. #.#.#
  .### ###. .## .### .### #.. .### #..# # .# #..# .# #.#.#
  .... .... ... .... .... ... ...# .... . .# .... .. .....
  .... .... ... .... .... ... .##. .... . #. .... .. .....

  n o p q r s t u v w x y z
  .... .... .... .... ... .... ... .... ..... ..... ..... .... ....
  .... .... .... .... ... .... .#. .... ..... ..... ..... .... ....
  ###. .##. ###. .### #.# .### ### #..# #...# #...# #...# #..# ####
  #..# #..# #..# #..# ##. #... .#. #..# #...# #...# .#.#. #..# ...#
  #..# #..# #..# #..# #.. .##. .#. #..# .#.#. #.#.# ..#.. #..# .##.
  #..# #..# #..# #..# #.. ...# .#. #..# .#.#. #.#.# .#.#. #..# #...
  #..# .##. ###. .### #.. ###. ..# .### ..#.. .#.#. #...# .### ####
  .... .... #... ...# ... .... ... .... ..... ..... ..... ...# ....
  .... .... #... ...# ... .... ... .... ..... ..... ..... .##. ....

  0 1 2 3 4 5 6 7 8 9
  .##. ..#. .##. ###. ..#. #### .##. #### .##. .##.
  #..# .##. #..# ...# .##. #... #... ...# #..# #..#
  #..# ..#. ...# ...# #.#. ###. #... ...# #..# #..#
  #..# ..#. ..#. .##. #.#. ...# ###. ..#. .##. .###
  #..# ..#. .#.. ...# #### ...# #..# .#.. #..# ...#
  #..# ..#. #... ...# ..#. #..# #..# .#.. #..# ...#
  .##. .### #### ###. ..#. .##. .##. .#.. .##. .##.

  . , ! ? ' “ ” $
  . .. # .###. # .#..# .#..# ..#..
  . .. # #...# # #..#. .#..# .####
  . .. # ....# . #..#. #..#. #.#..
  . .. # ...#. . ..... ..... .###.
  . .. # ..#.. . ..... ..... ..#.#
  . .. . ..... . ..... ..... ####.
  # .# # ..#.. . ..... ..... ..#..
  . #. . ..... . ..... ..... .....
  """

// The smallest capitals that can be read, for words in a small picture.
const small_eye_chart = """
  A B C D E F G H I J K L M
  .#. ##. .## ##. ### ### .### #.# ### ..# #.# #.. #...#
  #.# #.# #.. #.# #.. #.. #... #.# .#. ..# #.# #.. ##.##
  ### ##. #.. #.# ##. ##. #.## ### .#. ..# ##. #.. #.#.#
  #.# #.# #.. #.# #.. #.. #..# #.# .#. #.# #.# #.. #...#
  #.# ##. .## ##. ### #.. .##. #.# ### .#. #.# ### #...#

  N O P Q R S T U V W X Y Z ! ?
  #..# .#. ##. .#. ##. .## ### #.# #.# #...# #.# #.# ### # ##.
  ##.# #.# #.# #.# #.# #.. .#. #.# #.# #...# #.# #.# ..# # ..#
  #.## #.# ##. #.# ##. .#. .#. #.# #.# #.#.# .#. .#. .#. # .#.
  #..# #.# #.. ##. #.# ..# .#. #.# .#. ##.## #.# .#. #.. . ...
  #..# .#. #.. .## #.# ##. .#. ### .#. #...# #.# .#. ### # .#.
  """

// Capitals are seven rows tall, and two more are for tails.
const line_rows = 9

// Each column of a character is a number, with a bit for each row.
data Letter { character: Text, columns: List<Int> }

const letters: List<Letter> = letters_on(eye_chart)
const small_letters: List<Letter> = letters_on(small_eye_chart)

fn letters_on(chart: Str) -> List<Letter> {
  chart.split_text("\n\n").list().flat_map(paragraph => letters_in(paragraph))
}

fn letters_in(paragraph: Str) -> List<Letter> {
  lines = paragraph.lines().map(line => line.words().list())
  List.filled_by(lines[0].size, index => {
    rows = lines[1..].map(line => line[index])
    columns = List.filled_by(rows[0].size, x => as_bits(rows.size, y => rows[y][x] == '#'))
    first_inked = columns.find_where(column => column != 0) else panic("a character has ink")
    Letter { character: lines[0][index], columns: columns[first_inked..] }
  })
}

fn as_bits(count: Size, is_set: fn(Int) -> Bool) -> Int {
  List.filled_by(count, bit => Int(is_set(bit)) << bit).sum()
}

// Part of a picture. It stops short of `right` and `bottom`.
pub data Area { left: Int, top: Int, right: Int, bottom: Int }

// Returns each line of text in the area, with # for any marks that aren't a character. A line is
// found by its tall letters.
pub fn lines_in(grays: [u8], area: Area, is_ink: fn(u8) -> Bool) -> List<Text> {
  var lines = List<Text>(), top = area.top
  while top < area.bottom {
    columns = first_line(grays, Area { ..area, top }, is_ink)
    is_top_of_line = columns.any(column => column % 2 == 1)
    if is_top_of_line { lines.push(spelled(columns)) }
    top += if is_top_of_line { line_rows } else { 1 }
  }

  lines
}

// The columns of a line that starts at the top of the area, and then a blank one.
fn first_line(grays: [u8], area: Area, is_ink: fn(u8) -> Bool) -> List<Int> {
  columns = List.filled_by(area.right - area.left, x => {
    as_bits(min(line_rows, area.bottom - area.top), y => {
      is_ink(grays[(area.top + y) * stage.width + area.left + x])
    })
  })

  columns + [0]
}

// Characters are one blank column apart, and words at least four.
fn spelled(columns: [Int]) -> Text {
  var text = "", x = 0
  while columns[x..].find_where(column => column != 0) is some(blanks) {
    x += blanks
    if blanks >= 4 and not text.is_empty() { text.add(" ") }
    fitting = letters.filter(
      letter => columns[x..].first_items(letter.columns.size + 1) == letter.columns + [0]
    )
    letter = fitting.max_by(fit => fit.columns.size)
    text.add(letter?.character else "#")
    x += letter?.columns.size else 1
  }

  text
}

// How often a word can be read in the picture, in capitals of either size. It has to be all in the
// `ink` gray, with no more of that between its letters or beside them.
pub fn times_shown(grays: [u8], word: Str, ink: u8) -> Int {
  times_spelled(grays, word, ink, letters, rows: 7)
    + times_spelled(grays, word, ink, small_letters, rows: 5)
}

fn times_spelled(grays: [u8], word: Str, ink: u8, alphabet: [Letter], rows: Int) -> Int {
  var wanted: List<Int> = [0]
  for character in word.chars {
    letter = alphabet.first_where(known => known.character == "{character}") else return 0
    wanted.append(letter.columns.map(column => column % (1 << rows)) + [0])
  }

  List
    .filled_by(stage.height - rows + 1, top => {
      area = Area { left: 0, top, right: stage.width, bottom: top + rows }
      columns = first_line(grays, area, gray => gray == ink)
      List.filled_by(stage.width, x => Int(columns[x..].first_items(wanted.size) == wanted)).sum()
    })
    .sum()
}

// The words on a title card, inside its border.
pub fn card(grays: [u8]) -> Text {
  lines_in(grays, Area { left: 12, top: 20, right: 117, bottom: 77 }, gray => gray > 128).join(" ")
}

// A line of a bill. `bar` is its bar's length in pixels, and `fill` is the gray in its middle.
pub data Item { name: Text, amount: Text, bar: Int, fill: u8 }

pub data Bill { title: Text, items: List<Item>, total: Text }

pub fn bill(grays: [u8]) -> Bill {
  items = List.filled_by(6, index => {
    top = 21 + 9 * index
    outline = grays[top * stage.width..][46..94]
    bar = outline.count(is_print)
    Item {
      name: print_in(grays, Area { left: 12, top, right: 46, bottom: top + 9 }),
      amount: print_in(grays, Area { left: 94, top, right: 117, bottom: top + 9 }),
      bar,
      fill: grays[(top + 3) * stage.width + 48 + bar / 2],
    }
  })

  Bill {
    title: print_in(grays, Area { left: 12, top: 7, right: 117, bottom: 16 }),
    items,
    total: print_in(grays, Area { left: 12, top: 79, right: 117, bottom: 88 }),
  }
}

fn is_print(gray: u8) -> Bool { gray < 95 }

fn print_in(grays: [u8], area: Area) -> Text { spelled(first_line(grays, area, is_print)) }
