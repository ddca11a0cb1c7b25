// The six grays that everything is drawn in, darkest first.

// Each gray is odd. In an order's close-ups, the flicker makes all but the food even, so the food
// can be counted. A takeout has no flicker, so these grays are in its table and its titles too.
pub table Shade | gray: u8 {
  ink           | 21
  coal          | 67
  slate         | 111
  pewter        | 159
  silver        | 205
  pearl         | 247
}

pub fn Shade.darker(self) -> Shade { Shade.all[max(Int(self) - 1, 0)] }

expect Shade.all.map(shade => shade.gray).is_sorted()
expect Shade.pearl.darker() == :silver and Shade.ink.darker() == :ink
