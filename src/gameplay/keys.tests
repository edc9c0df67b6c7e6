// The bytes that a terminal sends for each key.
import /src/app { App }
import /src/plan { Plan }
import /src/rules { Tile }

pub const up = "\x1b[A"
pub const down = "\x1b[B"
pub const right = "\x1b[C"
pub const left = "\x1b[D"
pub const home = "\x1b[H"
pub const end = "\x1b[F"
pub const enter = "\r"
pub const esc = "\x1b"
pub const backspace = "\x7f"
pub const ctrl_h = "\x08"

// Some of every kind of key that the game reads, apart from q.
pub const game_keys: List<Text> = "abcdehmwxusny01239? \t".char_list().map(key => "{key}")
  + [enter, backspace, esc, up, down, right, left, home, end].map(key => "{key}")

pub fn game_key(pick: u8) -> Str { game_keys[pick % game_keys.size] }

pub fn paste(text: Str) -> Text { "\x1b[200~{text}\x1b[201~" }

pub fn key_for(tile: Tile) -> Text {
  match tile {
    :wait => "w"
    :walk(to) => "{to.lower_ascii()}"
    :board(boat) => "{boat + 1}"
  }
}

pub fn keys_for(plan: Plan) -> Text { plan.tiles.map(key_for).join("") }

pub fn keys_for_fastest(app: App) -> Text { keys_for(app.level.best) }
