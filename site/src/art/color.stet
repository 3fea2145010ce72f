import ./point { between }

pub data Color { red: F64, green: F64, blue: F64 }

// Takes a color as it's written in CSS, such as 0xffcc00.
pub fn Color.new(hex: Int) -> Color {
  Color { red: F64((hex >> 16) & 0xff), green: F64((hex >> 8) & 0xff), blue: F64(hex & 0xff) }
}

pub fn Color.mix(self, other: Color, part: F64) -> Color {
  Color {
    red: between(@red, other.red, part),
    green: between(@green, other.green, part),
    blue: between(@blue, other.blue, part),
  }
}

pub fn Color.darker(self, part: F64) -> Color { @mix(Color(0x140f1c), part) }

pub fn Color.lighter(self, part: F64) -> Color { @mix(Color(0xfff6e2), part) }

pub fn Color.css(self, alpha: F64 = 1.0) -> Text {
  "rgb({@red.round()} {@green.round()} {@blue.round()} / {alpha})"
}
