// What the game says to the player.
import ./desk { Refusal }
import ./level { Level }
import ./rules { Stop, Tile }

pub fn refusal(level: Level, here: Stop, tile: Tile, why: Refusal) -> Text {
  if why is :already_finished {
    return "Everything is delivered. Press Enter to play the round."
  }

  landing = level.chart.name(here.landing)
  match tile {
    :walk(to) if to == here.landing => "You're already at the {landing}."
    :walk(to) => "No towpath runs straight from the {landing} to the {level.chart.name(to)}."
    :board(boat) =>
      "{level.best.town.boats[boat].name} isn't at the {landing} with you on turn {here.turn}."
    :wait => panic("waiting is always allowed")
  }
}
