import ./approach { usual_limits }
import ./encounter { usual_margins }
import ./samples
import ./scene { Vessel }

fn name_in_key(name: Str) -> Text {
  own = Vessel { name: "Own", east: 0.0, north: 0.0, heading: 0, course: 0, speed: 0.0 }
  situation = samples.scene_of(own, [Vessel { ..own, name, east: 1.0 }])
  [_, line, ""] = write(situation, usual_margins, usual_limits).split('\n').list()
    else panic("there's a header and one line")
  cells = line.split('\t').list()
  expect cells.size == 11
  cells[1]
}

expect name_in_key("a\t\tb\u{0}c\u{1b}[0m\u{1f}\u{7f}\u{80}\u{9f}d") == "a  b c [0m    d"

test "a name is given whole" {
  name = each("<Æ> & \"Щ\" ~\u{a0}⛵", "a\u{200d}\u{200f}b", "W".repeat(500))
  expect name_in_key(name) == name
}

test "no name adds a column or a line" (name: Text) {
  expect name_in_key(name).char_count() == name.char_count()
}
