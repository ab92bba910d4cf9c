// The plots are a sea at night, where lights have their own colors, on a white page.
import ./encounter { Label }
import ./sectors { Light }

pub const paper = "#ffffff"
pub const ink = "#16222f"
pub const faint_ink = "#55636f"
pub const divider = "#d5dce3"
pub const sea = "#0c1b2e"
pub const grid = "#7f96b0"
pub const own_hull = "#ffffff"
pub const sight = "#c5d3e3"
pub const track = "#4cc9ff"
pub const band = "#ffc233"
pub const risk = "#ff6bf0"

pub table of_light(light: Light) -> Str {
  :masthead or :stern => "#f2f5fa"
  :green              => "#1fd17a"
  :red                => "#ff4545"
}

pub table of_label(label: Label) -> Str {
  :overtaking => "#cdb8ff"
  :crossing   => "#9fe3e0"
  :head_on    => "#ffb0c4"
  :doubtful   => band
}
