// The strip under the plots, which says what the colors and lines mean.
import markup
import vectors { vec2 }
import ./approach { Limits }
import ./encounter { Margins }
import ./palette
import ./sectors { Light }
import ./svg { Font, Point }
import ./symbols

// Its class in the SVG. Everywhere else it's the legend, so that it isn't taken for the answer key.
pub const svg_class = "key"

data Entry { sample: Html, name: Text, detail: Text }

const columns = 4
const row_height = 44.0

// The ends of each sample line.
const tail: Point = vec2(-16.0, 10.0)
const tip: Point = vec2(16.0, -10.0)

// Draws it below the origin, and to the right, and returns its height too.
pub fn draw(margins: Margins, limits: Limits, has_cut_vector: Bool, width: F64) -> (Html, F64) {
  all = entries(margins, limits) + if has_cut_vector { [cut_vector_entry()] } else { [] }
  height = F64(all.size.ceil_div(columns)) * row_height + 12.0
  var strip = svg.card(svg.origin, vec2(width, height), palette.sea)
  for index, entry in all {
    content = Html.join([
      entry.sample,
      svg.text("name", vec2(26.0, -3.0), entry.name, Font {
        color: palette.paper,
        size: 14,
        weight: :bold,
      }),
      svg.text("detail", vec2(26.0, 14.0), entry.detail, Font { color: palette.sight, size: 12 }),
    ])

    step = vec2(F64(index % columns) * width / F64(columns), F64(index / columns) * row_height)
    strip.add(svg.group("entry", vec2(32.0, 28.0) + step, content))
  }

  (strip, height)
}

fn entries(margins: Margins, limits: Limits) -> List<Entry> {
  masthead = svg.curve(Light.masthead.sector(), 17.0)
  [
    Entry {
      sample: symbols.lights(:power, 15.0, opacity: 0.5),
      name: "Light sectors",
      detail: "placed by heading",
    },
    Entry {
      sample: svg.stroke("masthead", masthead, symbols.masthead_pen),
      name: "Masthead light",
      detail: "over both sidelights, unless sailing",
    },
    Entry {
      sample: symbols.doubtful_bands(margins.band, 19.0, opacity: 0.8),
      name: "Doubtful band",
      detail: "22.5° ± {margins.band}° abaft the beam",
    },
    Entry {
      sample: svg.line("heading", tail, tip, symbols.heading_pen),
      name: "Heading",
      detail: "head-on: both within {margins.head_on}°",
    },
    Entry {
      sample: track(is_cut: false),
      name: "Ground track",
      detail: "course and speed over ground",
    },
    Entry {
      sample: svg.line("sight", tail, tip, symbols.sight_pen),
      name: "Line of sight",
      detail: "aspect: its angle off her bow",
    },
    Entry {
      sample: symbols.risk_ring(14.0, 4.0),
      name: "Risk of collision",
      detail: "CPA at most {limits.cpa} NM, and TCPA at most {limits.tcpa} min",
    },
    Entry {
      sample: "{symbols.approach_line(tail, tip)}{symbols.closest_point(tip)}",
      name: "Line to closest approach",
      detail: "ends where she'll then lie from own ship",
    },
  ]
}

fn cut_vector_entry() -> Entry {
  Entry {
    sample: track(is_cut: true),
    name: "Hollow arrowhead",
    detail: "her ground track runs on past the rim",
  }
}

fn track(is_cut: Bool) -> Html {
  run = tip - tail
  vector = symbols.Vector { along: run.normalize_or_zero(), length: run.length(), is_cut }
  head = if is_cut { vector.draw_hollow_head() } else { vector.draw_solid_head() }
  svg.group("track", tail, "{vector.draw_shaft()}{head}")
}
