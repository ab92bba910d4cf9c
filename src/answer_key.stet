// The findings as plain text, with a line for each target and tabs between the columns.
import ./approach { Limits }
import ./bearing
import ./encounter { Margins }
import ./scene { Scene }
import ./sighting { Sighting }

const header = "no\tname\trange\ttrend\trelative\taspect\tlabel\tcpa\ttcpa\tgives-way\trule\n"

pub fn write(situation: Scene, margins: Margins, limits: Limits) -> Text {
  var text = Text(header)
  for index, seen in sighting.sight_all(situation, margins, limits) {
    name = without_control_characters(situation.targets[index].name)
    text.add("{index + 1}\t{name}")
    for cell in findings(seen) { text.add("\t{cell}") }
    text.add("\n")
  }

  text
}

fn findings(seen: Sighting) -> List<Text> {
  [
    seen.range_figure(),
    seen.trend.name,
    bearing.figure(seen.encounter.bearing),
    bearing.figure(seen.encounter.aspect),
    seen.label.text,
    seen.cpa_figure(),
    seen.tcpa_figure(),
    seen.gives_way_figure(),
    seen.rule_figure(),
  ]
}

// A tab would start another column, and an escape could garble a terminal.
fn without_control_characters(name: Str) -> Text {
  var plain = ""
  for character in name.chars {
    plain.push_char(
      if character is '\u{0}'..='\u{1f}' | '\u{7f}'..='\u{9f}' { ' ' } else { character }
    )
  }

  plain
}
