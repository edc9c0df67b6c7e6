// Lays out the screen on which a puzzle is played.
import extra/tui { Frame, Run, Style }
import /src/chart { chart_columns }
import /src/level { Level }
import /src/plan { Plan }
import /src/rules { Stop }
import /src/scene { Scene, Tick, ticks_per_turn }
import ./look { Row, run, strong }
import ./map
import ./sidebar
import ./timetable

pub const board_columns = 80
pub const board_rows = 24

const timetable_row = 15
const message_row = 21

pub fn draw(
  level: Level,
  plan: Plan,
  tick: Tick,
  message: Run,
  offers_tiles: Bool = false,
) -> Frame {
  var frame = Frame.new((board_columns, board_rows))
  frame.put(0, 0, level.title, strong)
  target = "Target: turn {level.target()}"
  frame.put_row(board_columns - target.size, 0, [run(target)])
  frame.put_frame(0, 1, map.draw(level.chart, Scene(level.chart, plan, tick)))

  turn = tick / ticks_per_turn
  here = plan.start_of_tile_on(turn)
  if here.turn > plan.end().turn {
    // This isn't on the message's row, where a refusal would hide it.
    put_banner(edit frame, "Only if you wait until turn {here.turn}")
  }

  for at, row in side_rows(level, here, offers_tiles) {
    frame.put_row(chart_columns + 2, at + 1, row)
  }

  frame.put_frame(0, timetable_row, timetable.draw(plan, turn, level.target()))
  frame.put_row(0, message_row, [message])
  frame
}

pub fn put_banner(edit frame: Frame, text: Str) {
  banner = " {text} "
  frame.put((board_columns - banner.size) / 2, 0, banner, Style { reverse: true })
}

fn side_rows(level: Level, stop: Stop, offers_tiles: Bool) -> List<Row> {
  town = level.town.value
  mailbag = sidebar.mailbag(town, stop)
  if offers_tiles {
    mailbag + [Row()] + sidebar.tile_rack(level.chart, town, stop)
  } else {
    mailbag
  }
}
