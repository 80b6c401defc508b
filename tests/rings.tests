// Tries every small ring of a CURVEPOLYGON against a model that works on the text alone.

import wkt

import ./helpers { refusal }

// A line or a CIRCULARSTRING, with each point as it's written.
data Run { is_arc: Bool, points: List<Text> }

fn Run.text(self) -> Text {
  "{if @is_arc { "CIRCULARSTRING " } else { "" }}({@points.join(", ")})"
}

fn Run.end(self) -> Text { @points[@points.size - 1] }

// Each starts and ends at one of two spots, and may have a point with a height on the way.
fn all_runs() -> List<Run> {
  var paths: List<List<Text>> = [[], ["0 0"], ["4 0"], ["0 0", "2 2 2", "4 0"]]
  for start in ["0 0", "4 0"] {
    for end in ["0 0", "4 0"] {
      for count in 0..3 {
        paths.push([Text(start)] + List.filled(count, Text("2 2")) + [Text(end)])
      }
    }
  }

  paths.flat_map(points => [Run { is_arc: false, points }, Run { is_arc: true, points }].list())
}

fn polygon_text(runs: [Run], is_compound: Bool) -> Text {
  ring = runs.map(run => run.text()).join(", ")
  if is_compound { "CURVEPOLYGON (COMPOUNDCURVE ({ring}))" } else { "CURVEPOLYGON ({ring})" }
}

fn place(index: Int, is_compound: Bool) -> Text {
  if is_compound { "ring 1, piece {index + 1}" } else { "ring 1" }
}

// The place and the name of the first fault.
fn fault(runs: [Run], is_compound: Bool) -> (Text, Text)? {
  var count = 1
  for index, run in runs {
    at = place(index, is_compound)
    size = run.points.size
    if run.points.has("2 2 2") { return ("{at}, point 2", "mixed_dimensions") }
    if not is_compound and (size == 0 or (size == 1 and not run.is_arc)) {
      return (at, "short_ring")
    }

    if run.is_arc and size != 3 { return (at, "wrong_arc_count") }
    if size < 2 { return (at, "short_line") }
    if index > 0 and runs[index - 1].end() != run.points[0] { return ("{at}, point 1", "gap") }
    count += size - 1
  }

  last = runs[runs.size - 1]
  if count >= 3 and last.end() != runs[0].points[0] {
    return ("{place(runs.size - 1, is_compound)}, point {last.points.size}", "unclosed_ring")
  }

  if count < 4 and not runs.any(run => run.is_arc) { ("ring 1", "short_ring") } else { none }
}

fn expect_as_modeled(runs: [Run], is_compound: Bool) {
  text = polygon_text(runs, is_compound)
  (at, name) = fault(runs, is_compound) else {
    expect wkt.write(wkt.parse(text)) == text
    expect wkt.parse_repairing(text) == wkt.Repaired { shape: wkt.parse(text), repairs: [] }
    return
  }

  error = refusal(text)
  expect "{error.place}" == at and error.problem.name == name
  if name != "unclosed_ring" {
    expect wkt.parse_repairing(text) fails repairing and repairing == error
    return
  }

  start = runs[0].points[0]
  last = runs[runs.size - 1]
  var closed = copy runs
  if last.is_arc { closed.push(Run { is_arc: false, points: [last.end()] }) }
  closed[closed.size - 1].points.push(start)

  has_pieces = is_compound or last.is_arc
  added = "{place(closed.size - 1, has_pieces)}, point {closed[closed.size - 1].points.size}"
  repaired = wkt.parse_repairing(text)
  expect wkt.write(repaired.shape) == polygon_text(closed, has_pieces)
  expect repaired.repairs.map(repair => "{repair}")
    == ["{added}: added ({start}) to close the ring"]
}

test "every small ring is accepted, refused and repaired as the model says" {
  runs = all_runs()
  first = runs[each(0..runs.size)]
  expect_as_modeled([first], false)
  expect_as_modeled([first], true)
  for second in runs {
    expect_as_modeled([first, second], true)
    for third in runs { expect_as_modeled([first, second, third], true) }
  }
}
