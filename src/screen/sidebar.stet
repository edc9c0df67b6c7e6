// The lists beside the map: the mailbag, and the tiles that can be placed.
import extra/tui { Run, Style }
import /src/chart { Chart }
import /src/rules { Stop, Tile, arrival, choices, is_collected }
import /src/town { Town }
import ./look { Row, boat_style, landing_style, muted, run, strong, success }

pub fn mailbag(town: Town, stop: Stop) -> List<Row> {
  count = stop.delivered.count(is_delivered => is_delivered)
  var rows: List<Row> = [
    [run("Mailbag", strong), run("  {count} of {town.mail.size} delivered", muted)],
  ]
  for at, item in town.mail {
    (mark, style) = if stop.delivered[at] {
      ('✓', success)
    } else if is_collected(item, stop.delivered) {
      ('■', Style {})
    } else {
      ('·', muted)
    }

    name = if item.answers is none { item.name } else { "↳ {item.name}" }
    address = "{item.to + 1} {town.boats[item.to].name}"
    rows.push([
      run("{mark} {name}".pad_end(16), style),
      run(address.pad_end(10), boat_style(item.to)),
    ])
  }

  rows
}

pub fn tile_rack(chart: Chart, town: Town, here: Stop) -> List<Row> {
  if here.is_finished() { return [[run("All delivered on turn {here.turn}", success)]] }
  heading: Row = [run("From the {chart.name(here.landing)}, turn {here.turn}", strong)]
  [heading] + choices(town, here).map(tile => offer(chart, town, here, tile))
}

fn offer(chart: Chart, town: Town, here: Stop, tile: Tile) -> Row {
  call = arrival(town, here, tile) else panic("a choice can always be played")
  (key, action) = match tile {
    :wait => (run(" w ", Style { reverse: true }), "wait")
    :walk(to) => (run(" {to.lower_ascii()} ", landing_style), "walk to {chart.name(to)}")
    :board(boat) => (
      run(" {boat + 1} ", boat_style(boat)),
      if call.landing == here.landing {
        "board (stays here)"
      } else {
        "board for {chart.name(call.landing)}"
      },
    )
  }

  [key, run(" {action}".pad_end(21)), run("+{call.turn - here.turn}", muted)]
}
