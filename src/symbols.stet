// What's drawn on a vessel. Each symbol has her at the origin, with her bow up.
import markup
import ./palette

pub fn hull(color: Str) -> Html {
  "<path class='hull' d='M0,-14 Q6,-7 5.5,1 L4.5,11 H-4.5 L-5.5,1 Q-6,-7 0,-14 Z' fill='{color}' stroke='{palette.sea}' stroke-width='1.5'/>\n"
}
