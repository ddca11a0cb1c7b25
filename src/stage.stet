// The grid of pixels that every frame and every sprite shares, which is why they all line up.

pub const width = 128
pub const height = 96
pub const area = width * height

// A pixel's position, counted along each row from the top left.
pub type Cell = Int where 0 <= it < area

pub fn cell_at(x: Int, y: Int) -> Cell? {
  if 0 <= x < width and 0 <= y < height { y * width + x } else { none }
}

pub fn column(cell: Cell) -> Int { cell % width }

pub fn row(cell: Cell) -> Int { cell / width }

expect cell_at(3, 2) is some(cell) and column(cell) == 3 and row(cell) == 2
expect cell_at(width, 0) is none and cell_at(0, -1) is none
