// The table that the page first shows. It has a problem of each kind, to find and mend.
import ./rules/chart { Chart }
import ./rules/chart_file

const picking_robot_file: [u8] = embed "examples/picking-robot.json"

pub fn picking_robot() -> Chart {
  chart_file.read(picking_robot_file) catch e { panic("the example can't be read: {e.why}") }
}
