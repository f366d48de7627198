// The chart that's open, its history, and all that's worked out from it.
import storage
import extra/undo
import ./examples
import ./rules/chart { Chart }
import ./rules/chart_file { ChartFile }
import ./rules/problems
import ./rules/report
import ./rules/sheet

pub const storage_key = "table"

live saved = storage.slot(
  storage_key,
  chart_file.of(examples.picking_robot()),
  from_text: chart_file.if_it_opens,
  area: :unsent,
  on.outside_change: follow_saved(),
)

// The edition changes when another chart takes the place of this one, whose ids then mean other
// things. It's in the history too, since Undo and Redo can do that.
data Version { chart: Chart, edition: Int = 0 }

var current = Version { chart: opened(@saved.value) }
var history = undo.History<Version>.new(max_steps: 200)

pub live chart = @current.chart
pub live edition = @current.edition
live machine = @chart.machine
pub live findings = problems.examine(@machine)
pub live lines = sheet.lines(@chart, @findings)
pub live entries = report.entries(@chart, @findings.problems)
pub live can_undo = @history.can_undo()
pub live can_redo = @history.can_redo()
pub live is_saved_one_unreadable = @saved.is_unreadable

// Makes a change as one step of Undo. If it fails, the chart stays as it was.
pub fn change<E>(make_change: pure fn(edit Chart) fails E) fails E {
  @history.change(edit @current, (edit version) => make_change(edit version.chart))
  save()
}

pub fn replace_with(other: Chart) {
  @history.record(@current)
  @current = Version { chart: other, edition: @edition + 1 }
  save()
}

pub fn step_back() {
  if @history.undo(edit @current) { save() }
}

pub fn step_forward() {
  if @history.redo(edit @current) { save() }
}

fn save() { @saved.set(chart_file.of(@chart)) }

// Undo starts afresh, or it would erase what was done in the other tab.
fn follow_saved() {
  @history.clear()
  @current = Version { chart: opened(@saved.value), edition: @edition + 1 }
}

fn opened(file: ChartFile) -> Chart {
  file.open() catch error { panic("the slot only has files that open: {error.why}") }
}
