// The food on the plate, pixel by pixel. It can be rearranged, but not added to or thrown away.
import ./shade { Shade }
import ./sketch { Dab }
import ./stage { Cell }

type Cells = List<Shade?> where it.size == stage.area

pub type Serving { pub readonly cells: Cells }

// A place for each of a serving's pixels, from the darkest to the palest.
pub type Layout = List<Cell>

pub fn Serving.of(dabs: [Dab]) -> Serving {
  var cells = List<Shade?>.filled(stage.area, none)
  for dab in dabs { cells[dab.cell] = dab.shade }
  Serving { cells }
}

pub fn Serving.count(self, shade: Shade) -> Int { @cells.count(cell => cell == shade) }

pub fn Serving.size(self) -> Int { @cells.count(cell => cell is not none) }

// Where the pixels are now.
pub fn Serving.layout(self) -> Layout {
  var places = Layout()
  for shade in Shade.all {
    for cell, held in @cells {
      if held == shade { places.push(cell) }
    }
  }

  places
}

fn Serving.darkest_first(self) -> List<Shade> {
  claim every shade: Shade { result.count(other => other == shade) == @count(shade) }

  var pixels = List<Shade>()
  for held in @cells {
    if held is some(pixel) { pixels.push(pixel) }
  }

  pixels.sort_by(pixel => pixel.gray)
  pixels
}

// Moves each pixel to its place. If that's taken it goes next door, so that none is ever hidden.
pub fn Serving.rearranged(self, places: [Cell]) -> Serving {
  require places.size == @size()
  claim every shade: Shade { result.count(shade) == @count(shade) }

  pixels = @darkest_first()
  var cells = List<Shade?>.filled(stage.area, none)
  for index, pixel in pixels {
    invariant every shade: Shade {
      cells.count(cell => cell == shade) == pixels[..index].count(other => other == shade)
    }

    cells[nearest_free(cells, places[index])] = pixel
  }

  Serving { cells }
}

// Searches in ever larger diamonds.
fn nearest_free(cells: [Shade?], wanted: Cell) -> Cell {
  require cells.size == stage.area
  claim cells[result] is none

  (x, y) = (stage.column(wanted), stage.row(wanted))
  for distance in 0..stage.width + stage.height {
    for down in -distance..=distance {
      across = distance - down.abs()
      if stage.cell_at(x + across, y + down) is some(cell) and cells[cell] is none { return cell }
      if stage.cell_at(x - across, y + down) is some(cell) and cells[cell] is none { return cell }
    }
  }

  panic("a serving has no more pixels than the stage has cells")
}
