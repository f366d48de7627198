// The chart that's open, and all that's worked out from it.
import ./examples
import ./rules/problems
import ./rules/report
import ./rules/sheet

pub var chart = examples.picking_robot()

live machine = @chart.machine
pub live findings = problems.examine(@machine)
pub live lines = sheet.lines(@chart, @findings)
pub live entries = report.entries(@chart, @findings.problems)
