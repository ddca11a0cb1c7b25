// For the tests that no person or dish is cut off by the frame.
import ./drawing { Drawing, Mark, block, disc, group }
import ./face { Face, Hair, Nose, Whiskers }
import ./sketch { Dab, sketch }
import ./stage

pub fn every_face() -> List<Face> {
  var faces = List<Face>()
  for hair in Hair.all {
    for whiskers in Whiskers.all {
      for nose in Nose.all {
        for is_gray in [false, true] {
          for is_jowly in [false, true] {
            faces.push(Face { hair, is_gray, whiskers, nose, is_jowly })
          }
        }
      }
    }
  }

  faces
}

// All of the drawing is on the stage, with a pixel to spare at each edge.
pub fn is_in_frame(art: Drawing) -> Bool {
  // A crowd of people shares most of its marks, and it's far quicker to sketch each just once.
  var marks = List<Mark>()
  for mark in art.marks { marks.push_unique(mark) }

  // A sketch leaves out what's off the stage, so a mark that has left it whole has no pixels.
  marks.all(mark => {
    dabs = sketch(Drawing { marks: [mark] })
    not dabs.is_empty() and is_clear_of_edges(dabs)
  })
}

pub fn is_clear_of_edges(dabs: [Dab]) -> Bool {
  dabs.all(dab => {
    0 < stage.column(dab.cell) < stage.width - 1 and 0 < stage.row(dab.cell) < stage.height - 1
  })
}

test "a drawing isn't in the frame if its outline is on an edge, or a part has left altogether" {
  expect is_in_frame(block(2, 2, 125, 93, :pearl))
  expect not is_in_frame(block(2, 2, 125, 93, :pearl).at(each(-1.0, 1.0), 0))
  expect not is_in_frame(block(2, 2, 125, 93, :pearl).at(0, each(-1.0, 1.0)))
  expect not is_in_frame(group([disc(64, 48, 5, :pearl), disc(64, -20, 5, :pearl)]))
}
