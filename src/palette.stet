// The plots are a sea at night, where lights have their own colors, on a white page.
pub const paper = "#ffffff"
pub const ink = "#16222f"
pub const faint_ink = "#55636f"
pub const sea = "#0c1b2e"
pub const grid = "#7f96b0"
pub const own_hull = "#ffffff"
