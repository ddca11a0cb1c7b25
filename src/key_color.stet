// The see-through color that a takeout's cut-outs are saved on.
import codec
import ./shade { Shade }

pub data Color { red: u8, green: u8, blue: u8 }

// The cut-outs are drawn in the six shades, so a key in one of them would make holes in the food.
pub type KeyColor = Color
  where not it.is_shade(), "can't be one of the six grays that the cut-outs are drawn in"

// No pixel of a drawing can be taken for the background.
claim every key: KeyColor, shade: Shade { key.rgb() != [shade.gray; 3] }

pub const magenta: KeyColor = Color { red: 255, green: 0, blue: 255 }

pub fn Color.rgb(self) -> [u8; 3] { [@red, @green, @blue] }

pub fn Color.is_shade(self) -> Bool {
  @red == @green == @blue and Shade.all.any(shade => shade.gray == @red)
}

Color is Shown {
  fn text(self) -> Text { codec.hex(@rgb()) }
}

pub Color is FromText {
  misfit = "must be six hex digits, such as 00ff00"

  fn read(text: Str) -> Color? {
    [red, green, blue] = try codec.from_hex(text.trim_prefix("#")) else return none
    Color { red, green, blue }
  }
}
