// Fiber colors, as TIA-598 assigns them.

// The cases are in the standard's order.
pub type Hue =
  | blue
  | orange
  | green
  | brown
  | slate
  | white
  | red
  | black
  | yellow
  | violet
  | rose
  | aqua

// After twelve fibers the hues repeat, with one more tracer stripe each time around.
pub data Color { hue: Hue, stripes: Size = 0 }

// Returns the color of the fiber at a position, counted from 1, in a standard ribbon or tube.
pub fn Color.standard(position: Size) -> Color {
  require position >= 1
  claim result.standard_position() == position

  Color { hue: Hue.all[(position - 1) % 12], stripes: (position - 1) / 12 }
}

pub spec fn Color.standard_position(self) -> Int { @stripes * 12 + Int(@hue) + 1 }

Color is Shown {
  fn text(self) -> Text {
    if @stripes == 0 { "{@hue}" } else { "{@hue} ({@stripes.with_noun("stripe", "stripes")})" }
  }
}
