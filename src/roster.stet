// The table under the plots, with a row of figures for each vessel.
import markup
import vectors { vec2 }
import ./bearing
import ./encounter { Margins }
import ./lettering
import ./palette
import ./reason
import ./scene { Scene, Vessel }
import ./sighting { Sighting }
import ./svg { Anchor, Font, Pen }

const row_height = 30.0
const widest_name = 220.0
const font = Font { color: palette.ink, size: 14 }

table Column | title: Str     | x: F64 | anchor: Anchor {
  vessel     | "Vessel"       | 0.0    | :start
  heading    | "Heading"      | 285.0  | :end
  course     | "Course"       | 355.0  | :end
  speed      | "Speed"        | 430.0  | :end
  range      | "Range"        | 530.0  | :end
  trend      | ""             | 538.0  | :start
  relative   | "Rel. bearing" | 690.0  | :end
  aspect     | "Aspect"       | 760.0  | :end
  label      | "Label"        | 832.0  | :middle
  why        | "Why"          | 900.0  | :start
}

pub fn height(situation: Scene) -> F64 { F64(situation.targets.size + 2) * row_height }

// Draws it below the origin, and to the right.
pub fn draw(situation: Scene, sightings: [Sighting], margins: Margins, width: F64) -> Html {
  own_row: Html = "{motion(situation.own.name, situation.own)}{cell(:label, "own ship")}"
  var rows: List<Html> = [titles(), own_row]
  for index, target in situation.targets {
    rows.push("{motion("{index + 1}. {target.name}", target)}{findings(sightings[index], margins)}")
  }

  rule = svg.line("rule", vec2(0.0, 10.0), vec2(width, 10.0), Pen { color: palette.rule })
  var listing: Html = ""
  for index, row in rows {
    listing.add(svg.group("row", vec2(0.0, F64(index) * row_height + 20.0), "{row}{rule}"))
  }

  listing
}

fn titles() -> Html {
  bold = Font { ..font, color: palette.faint_ink, weight: :bold }
  Html.join(
    Column.all.map(
      column => svg.text("title", vec2(column.x, 0.0), column.title, bold, column.anchor)
    )
  )
}

fn motion(name: Str, vessel: Vessel) -> Html {
  Html.join([
    cell(:vessel, lettering.fit(name, font, widest_name)),
    cell(:heading, bearing.show(vessel.heading)),
    cell(:course, bearing.show(vessel.course)),
    cell(:speed, "{vessel.speed.to_fixed(1)} kn"),
  ])
}

fn findings(seen: Sighting, margins: Margins) -> Html {
  Html.join([
    cell(:range, "{seen.range_figure()} NM"),
    cell(:trend, seen.trend.name),
    cell(:relative, bearing.show(seen.encounter.bearing)),
    cell(:aspect, bearing.show(seen.encounter.aspect)),
    svg.card(vec2(Column.label.x - 46.0, -16.0), vec2(92.0, 22.0), palette.of_label(seen.label)),
    cell(:label, seen.label.text),
    cell(:why, reason.explain(seen.encounter, margins)),
  ])
}

fn cell(column: Column, words: Str) -> Html {
  svg.text(column.name, vec2(column.x, 0.0), words, font, column.anchor)
}
