// The table under the plots, with a row of figures for each vessel.
import markup
import vectors { vec2 }
import ./bearing
import ./encounter { Margins }
import ./lettering
import ./palette
import ./reason
import ./scene { Scene, Vessel }
import ./sighting { Sighting }
import ./svg { Anchor, Font, Pen }

const row_height = 50.0
const widest_name = 220.0
const font = Font { color: palette.ink, size: 14 }

// A row has two lines, since there's only room for the reason under the label that it explains.
table Column | title: Str     | x: F64 | y: F64 | anchor: Anchor {
  vessel     | "Vessel"       | 0.0    | 0.0    | :start
  kind       | "Kind"         | 230.0  | 0.0    | :start
  heading    | "Heading"      | 372.0  | 0.0    | :end
  course     | "Course"       | 438.0  | 0.0    | :end
  speed      | "Speed"        | 516.0  | 0.0    | :end
  range      | "Range"        | 620.0  | 0.0    | :end
  trend      | ""             | 628.0  | 0.0    | :start
  relative   | "Rel. bearing" | 765.0  | 0.0    | :end
  aspect     | "Aspect"       | 835.0  | 0.0    | :end
  label      | "Label"        | 906.0  | 0.0    | :middle
  cpa        | "CPA"          | 1060.0 | 0.0    | :end
  tcpa       | "TCPA"         | 1185.0 | 0.0    | :end
  gives_way  | "Gives way"    | 1260.0 | 0.0    | :middle
  rule       | "Rule"         | 1355.0 | 0.0    | :end
  why        | "Why"          | 860.0  | 21.0   | :start
}

pub fn height(situation: Scene) -> F64 { F64(situation.targets.size + 2) * row_height }

// Draws it below the origin, and to the right.
pub fn draw(situation: Scene, sightings: [Sighting], margins: Margins, width: F64) -> Html {
  own_row: Html = "{motion(situation.own.name, situation.own)}{cell(:label, "own ship")}"
  var rows: List<Html> = [titles(), own_row]
  for index, target in situation.targets {
    rows.push("{motion("{index + 1}. {target.name}", target)}{findings(sightings[index], margins)}")
  }

  divider = svg.line("divider", vec2(0.0, 29.0), vec2(width, 29.0), Pen { color: palette.divider })
  var listing: Html = ""
  for index, row in rows {
    listing.add(svg.group("row", vec2(0.0, F64(index) * row_height + 20.0), "{row}{divider}"))
  }

  listing
}

fn titles() -> Html {
  bold = Font { ..font, color: palette.faint_ink, weight: :bold }
  Html.join(
    Column.all.map(
      column => svg.text("title", vec2(column.x, column.y), column.title, bold, column.anchor)
    )
  )
}

fn motion(name: Str, vessel: Vessel) -> Html {
  Html.join([
    cell(:vessel, lettering.fit(name, font, widest_name)),
    cell(:kind, vessel.kind.name),
    cell(:heading, bearing.show(vessel.heading)),
    cell(:course, bearing.show(vessel.course)),
    cell(:speed, "{vessel.speed.to_fixed(1)} kn"),
  ])
}

fn findings(seen: Sighting, margins: Margins) -> Html {
  Html.join([
    cell(:range, "{seen.range_figure()} NM"),
    cell(:trend, seen.trend.name),
    cell(:relative, bearing.show(seen.encounter.bearing)),
    cell(:aspect, bearing.show(seen.encounter.aspect)),
    card(:label, palette.of_label(seen.label)),
    cell(:label, seen.label.text),
    cell(:cpa, seen.cpa_figure(unit: " NM")),
    cell(:tcpa, seen.tcpa_figure(unit: " min")),
    if seen.duty is none {
      ""
    } else {
      svg.group("risk", svg.origin, card(:gives_way, palette.risk))
    },
    cell(:gives_way, seen.gives_way_figure()),
    cell(:rule, seen.rule_figure()),
    cell(:why, reason.explain(seen.encounter, margins)),
  ])
}

fn card(column: Column, color: Str) -> Html {
  svg.card(vec2(column.x - 46.0, -16.0), vec2(92.0, 22.0), color)
}

fn cell(column: Column, words: Str) -> Html {
  svg.text(column.name, vec2(column.x, column.y), words, font, column.anchor)
}
