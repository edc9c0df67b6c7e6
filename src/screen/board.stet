// Lays out the screen on which a puzzle is played.
import extra/tui { Frame, Run, Style }
import /src/chart { chart_columns }
import /src/desk { Desk }
import /src/level { Level }
import /src/plan { Plan }
import /src/playback { Playback }
import /src/rules { Stop }
import /src/scene { Scene, Tick, ticks_per_turn }
import /src/town { Turn }
import /src/words
import ./look { Row, run, strong, success, warning }
import ./map
import ./sidebar
import ./timetable

pub const board_columns = 80
pub const board_rows = 24

const timetable_row = 15
const message_row = 21

// What's drawn on some screens and not on others.
data Extras {
  banner: Text? = none,
  message: Row = [],
  offers_tiles: Bool = false,
  waits_until: Turn? = none,
}

pub fn draw_desk(level: Level, desk: Desk, notice: Text?) -> Frame {
  waits_until = desk.waits_until()
  draw(level, desk.plan, desk.cursor * ticks_per_turn, Extras {
    // This isn't on the message's row, where a refusal would hide it.
    banner: waits_until.map(words.only_if_waiting),
    message: [if notice is some(refusal) { run(refusal, warning) } else { advice(level, desk) }],
    offers_tiles: true,
    waits_until,
  })
}

fn advice(level: Level, desk: Desk) -> Run {
  if desk.tiles_kept() < desk.plan.tiles.size { return run(words.replaces_plan(desk.here().turn)) }
  if desk.is_looking_ahead() { return run(words.look_ahead(desk.here())) }
  if desk.plan.is_finished() { run(words.ready, success) } else { run(level.story) }
}

pub fn draw_playback(level: Level, playback: Playback) -> Frame {
  commentary = words.commentary(level, playback.plan, playback.last_stop_index())
  draw(level, playback.plan, playback.tick, Extras {
    banner: words.now_playing(playback.whose),
    message: [run(commentary, strong)],
  })
}

pub fn draw_plan_end(level: Level, plan: Plan) -> Frame {
  draw(level, plan, plan.end().turn * ticks_per_turn, Extras {})
}

fn draw(level: Level, plan: Plan, tick: Tick, extras: Extras) -> Frame {
  var frame = Frame.new((board_columns, board_rows))
  put_top_row(edit frame, level, extras.banner)
  frame.put_frame(0, 1, map.draw(level.chart, Scene(level.chart, plan, tick)))

  turn = tick / ticks_per_turn
  for at, row in side_rows(level, plan.start_of_tile_on(turn), extras.offers_tiles) {
    frame.put_row(chart_columns + 2, at + 1, row)
  }

  frame.put_frame(0, timetable_row, timetable.draw(plan, turn, level.target(), extras.waits_until))
  frame.put_row(0, message_row, extras.message)
  frame
}

fn put_top_row(edit frame: Frame, level: Level, banner: Text?) {
  frame.put(0, 0, level.title, strong)
  target = "Target: turn {level.target()}"
  frame.put_row(board_columns - target.size, 0, [run(target)])
  if banner is some(text) {
    padded = " {text} "
    frame.put((board_columns - padded.size) / 2, 0, padded, Style { reverse: true })
  }
}

fn side_rows(level: Level, stop: Stop, offers_tiles: Bool) -> List<Row> {
  town = level.town.value
  mailbag = sidebar.mailbag(town, stop)
  if offers_tiles {
    mailbag + [Row()] + sidebar.tile_rack(level.chart, town, stop)
  } else {
    mailbag
  }
}
