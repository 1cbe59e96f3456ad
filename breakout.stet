// Plans the splice from a ribbon cable to loose-tube cables.

pub module

must be proved

import ./color

pub type Hue = color.Hue
pub type Color = color.Color
