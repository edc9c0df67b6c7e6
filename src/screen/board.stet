// Lays out the screen on which a puzzle is played.
import extra/tui { Frame, Run }
import /src/level { Level }
import /src/plan { Plan }
import /src/scene { Scene, Tick, ticks_per_turn }
import ./look { run, strong }
import ./map
import ./timetable

pub const board_columns = 80
pub const board_rows = 24

const timetable_row = 15
const message_row = 21

pub fn draw(level: Level, plan: Plan, tick: Tick, message: Run) -> Frame {
  var frame = Frame.new((board_columns, board_rows))
  frame.put(0, 0, level.title, strong)
  target = "Target: turn {level.target()}"
  frame.put_row(board_columns - target.size, 0, [run(target)])
  frame.put_frame(0, 1, map.draw(level.chart, Scene(level.chart, plan, tick)))
  frame.put_frame(0, timetable_row, timetable.draw(plan, tick / ticks_per_turn))
  frame.put_row(0, message_row, [message])
  frame
}
