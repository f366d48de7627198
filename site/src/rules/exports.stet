// A chart and its problems, written out for people who don't have this page.
import csv
import ./chart { Chart }
import ./machine { Spot }
import ./notation
import ./report { Entry }

// A blank cell stays empty, and an ignored event says "ignore".
pub fn as_csv(chart: Chart, separator: csv.Separator) -> Text {
  var writer = csv.Writer.for_people(separator)
  writer.write_row(["State"] + chart.machine.events.map(event => event.name))
  for state in chart.states {
    cells = chart.machine.events.map(event => notation.write(chart, chart.machine.cell(Spot {
      state: state.id,
      event: event.id,
    })))

    writer.write_row([state.name] + cells)
  }

  // Without this mark, Excel garbles Polish letters.
  "\u{feff}{writer.take_text()}"
}

pub fn problem_report(chart: Chart, entries: [Entry]) -> Text {
  var text = "{chart.title}: {entries.size.with_noun("problem", "problems")}\n"
  for entry in entries {
    text += "\n{entry.kind.label}: {entry.title}\n"
    if not entry.detail.is_empty() { text += "  {entry.detail}\n" }
    text += "  {entry.sequence()}\n"
  }

  text
}
