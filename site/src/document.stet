// The chart that's open, its history, and all that's worked out from it.
import extra/undo
import ./examples
import ./rules/chart { Chart }
import ./rules/problems
import ./rules/report
import ./rules/sheet

pub var chart = examples.picking_robot()
var history = undo.History<Chart>.new(max_steps: 200)

live machine = @chart.machine
pub live findings = problems.examine(@machine)
pub live lines = sheet.lines(@chart, @findings)
pub live entries = report.entries(@chart, @findings.problems)
pub live can_undo = @history.can_undo()
pub live can_redo = @history.can_redo()

// Makes a change as one step of Undo. If it fails, the chart stays as it was.
pub fn change<E>(make_change: pure fn(edit Chart) fails E) fails E {
  @history.change(edit @chart, make_change)
}

pub fn step_back() { @history.undo(edit @chart) }

pub fn step_forward() { @history.redo(edit @chart) }
