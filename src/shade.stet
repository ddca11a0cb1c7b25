// The six grays that everything is drawn in, darkest first.

// Each gray is odd. Scenery is only ever shown in even grays, so food can be counted in a picture.
pub table Shade | gray: u8 {
  ink           | 21
  coal          | 67
  slate         | 111
  pewter        | 159
  silver        | 205
  pearl         | 247
}

pub fn Shade.darker(self) -> Shade { Shade.all[max(Int(self) - 1, 0)] }

expect Shade.all.map(shade => shade.gray).is_sorted()
expect Shade.pearl.darker() == :silver and Shade.ink.darker() == :ink
