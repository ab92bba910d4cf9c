// Lays out the whole SVG file.
import markup
import vectors { vec2 }
import ./approach { Limits }
import ./bearing
import ./encounter { Margins }
import ./frame
import ./legend
import ./lettering
import ./palette
import ./plot { Plot }
import ./roster
import ./scale { Range, Scale }
import ./scene { Scene }
import ./sighting
import ./svg { Font }

const width = 1440.0
const margin = 40.0
const inner_width = width - 2.0 * margin
const legend_top = 820.0
const gap_below_legend = 14.0

pub fn draw(situation: Scene, margins: Margins, limits: Limits, range: Range? = none) -> Text {
  // With a range, no plot is drawn to any other scale.
  claim before Plot.draw(drawn, _, _) {
    drawn.scale.range == range
      and if range is some(chosen) {
        (drawn.scale.pixels_per_mile * F64(chosen) - scale.plot_radius).abs() <= 1e-9
      }
  }

  sightings = sighting.sight_all(situation, margins, limits)
  plot_scale = scale.choose(situation, range)
  beyond = sightings.count(seen => not plot_scale.shows(seen.range))
  north_up = Plot { frame: frame.north_up(situation.own), scale: plot_scale, band: margins.band }
  bow_up = Plot { frame: frame.bow_up(situation.own), scale: plot_scale, band: margins.band }
  bow_up_heading = "Own ship's frame: bow up, heading {bearing.show(situation.own.heading)}"

  has_cut_vector = situation.vessels().any(vessel => plot_scale.cuts_vector(situation.own, vessel))
  (strip, legend_height) = legend.draw(margins, limits, has_cut_vector, inner_width)
  roster_top = legend_top + legend_height + gap_below_legend
  listing = roster.draw(situation, sightings, margins, inner_width)
  title_font = Font { color: palette.ink, size: 28, weight: :bold }
  body: List<Html> = [
    if range is none { "" } else { svg.define_clip(scale.plot_radius) },
    svg.text(
      "title",
      vec2(margin, 50.0),
      lettering.fit(situation.title, title_font, inner_width),
      title_font,
    ),
    svg.text("scale", vec2(margin, 76.0), scale_note(plot_scale, beyond), Font {
      color: palette.faint_ink,
      size: 15,
    }),
    panel("north-up", 375.0, "North up", north_up.draw(situation, sightings)),
    panel("bow-up", 1065.0, bow_up_heading, bow_up.draw(situation, sightings)),
    svg.group(legend.svg_class, vec2(margin, legend_top), strip),
    svg.group("roster", vec2(margin, roster_top), listing),
  ]

  height = roster_top + roster.height(situation) + margin
  file: Html = """
    <svg xmlns='http://www.w3.org/2000/svg' width='{width}' height='{height}' viewBox='0 0 {width} {height}' font-family='Arial, Helvetica, sans-serif'>
    <title>{situation.title}</title>
    <rect width='{width}' height='{height}' fill='{palette.paper}'/>
    {body}</svg>

    """
  file.xml()
}

// `beyond` is the number of targets that are left out of the plots.
fn scale_note(plot_scale: Scale, beyond: Int) -> Text {
  seconds = plot_scale.vector_seconds
  time = if seconds < 60 {
    seconds.with_noun("second", "seconds")
  } else {
    (seconds / 60).with_noun("minute", "minutes")
  }

  rings = plot_scale.ring_miles.text().without_trailing_zeros()
  note = "Range rings are {rings} NM apart. Vectors show {time} of motion over the ground."
  range = plot_scale.range else return note
  reach = "The range is {range.text().without_trailing_zeros()} NM"
  match beyond {
    0 => "{note} {reach}."
    1 => "{note} {reach}, and 1 target is beyond it."
    else => "{note} {reach}, and {beyond} targets are beyond it."
  }
}

fn panel(class: Str, x: F64, heading: Str, picture: Html) -> Html {
  font = Font { color: palette.ink, size: 19, weight: :bold }
  caption = svg.text("caption", vec2(0.0, -352.0), heading, font, :middle)
  svg.group(class, vec2(x, 470.0), "{caption}{picture}")
}
