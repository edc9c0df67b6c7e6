// The state of the game. This module knows nothing about the screen.
import ./catalog { PuzzleId, look_up }
import ./desk { Command, Desk, can_place, changes_to, obeys, tiles_with }
import ./grades { Grade, Number }
import ./level { Level, is_level_of, is_town_of }
import ./number_entry { Digit, NumberEntry }
import ./playback { Playback, is_next_beat }
import ./puzzles { puzzles }
import ./rules { Tile }
import ./scene { ticks_per_turn }
import ./verdict { Verdict, better, is_as_good, judge }
import ./words

pub type Screen =
  | menu
  | numbering(NumberEntry)
  | planning
  | playing(Playback)
  | outcome(review: Text)

pub type App {
  pub readonly screen: Screen = :menu,
  pub readonly shows_help: Bool = false,
  pub readonly asks_to_quit: Bool = false,
  // The puzzle that's selected.
  pub readonly puzzle: PuzzleId = :handmade(0),
  // The number on each grade's row of the list.
  numbers: [Number; 3] = [1, 1, 1],
  pub readonly level: Level,
  pub readonly desk: Desk,
  // The player's work on other puzzles.
  shelved: Map<PuzzleId, Desk> = Map(),
  // The best round that's been played of each puzzle.
  records: Map<PuzzleId, Verdict> = Map(),
  // Why the last key did nothing.
  pub readonly notice: Text? = none,
}
  // However a graded puzzle was selected, its grade's row has its number.
  claim if @puzzle is :graded(grade, number) { @numbers[Int(grade)] == number }
  // The level, the open plan and each shelved plan belong to their own puzzle.
  claim is_level_of(look_up(@puzzle), @level)
  claim identical(@desk.plan.town, @level.town)
  claim every puzzle, desk in @shelved { is_town_of(look_up(puzzle), desk.plan.town.value) }
  claim not @shelved.has(@puzzle)
  // What's playing is the round that it's said to be, and a review is of the plan as it now stands.
  claim match @screen {
    :menu | :numbering(_) | :planning => true
    :playing(playback) => match playback.whose {
      :own => identical(playback.plan, @desk.plan)
      :fastest => identical(playback.plan, @level.best)
    }
    :outcome(review) => review == words.review(@level, @desk.plan)
  }
  // A refusal is dropped on leaving the plan, so the player never comes back to an old one.
  claim if @notice is not none { @screen is :planning and not @shows_help }
  // No work is lost: a plan, its cursor and what can be undone change only while it's being edited.
  claim every method {
    every puzzle: PuzzleId {
      if desk_of(old self, puzzle) is some(desk) {
        identical(desk_of(self, puzzle), some(desk))
          or (is_editing(old self, puzzle) and is_editing(self, puzzle))
      }
    }
  }
  // A record only ever improves, and only to the verdict on the player's own plan for that puzzle.
  claim every method {
    every puzzle: PuzzleId {
      @record(puzzle) == (old self).record(puzzle)
        or (puzzle == @puzzle
          and @record(puzzle) == judge(@level, @desk.plan)
          and is_as_good(@record(puzzle), (old self).record(puzzle)))
    }
  }

pub fn App.new() -> App {
  claim every puzzle: PuzzleId { result.record(puzzle) is :unfinished }

  level = Level(look_up(:handmade(0)))
  App { desk: Desk(level.blank_plan()), level }
}

// It's none for a puzzle that has never been selected.
pub spec fn desk_of(app: App, puzzle: PuzzleId) -> Desk? {
  if puzzle == app.puzzle { app.desk } else { app.shelved.get(puzzle) }
}

pub spec fn is_editing(app: App, puzzle: PuzzleId) -> Bool {
  app.puzzle == puzzle and app.screen is :planning and not app.shows_help
}

pub fn App.select(edit self, puzzle: PuzzleId) {
  proved require @screen is :menu | :planning
  claim @puzzle == puzzle

  // No work is lost: each puzzle keeps its plan, its cursor and what can be undone.
  claim every other: PuzzleId {
    if desk_of(old self, other) is some(desk) { identical(desk_of(self, other), some(desk)) }
  }

  claim if desk_of(old self, puzzle) is none { @desk.plan.tiles.is_empty() }

  if puzzle == @puzzle { return }
  @level = Level(look_up(puzzle))
  desk = @shelved.swap_remove(puzzle) else Desk(@level.blank_plan())
  @shelved[@puzzle] = replace(edit @desk, desk)
  @puzzle = puzzle
  if puzzle is :graded(grade, number) { @numbers[Int(grade)] = number }
  @notice = none
}

// The puzzle on each row of the list.
pub fn App.rows(self) -> List<PuzzleId> {
  List.filled_by(puzzles.size, at => PuzzleId.handmade(at))
    + Grade.all.map(grade => PuzzleId.graded(grade, @numbers[Int(grade)]))
}

pub fn App.change_row(edit self, change: Int) {
  proved require @screen is :menu

  rows = @rows()
  row = rows.find(@puzzle) else panic("the selected puzzle is always listed")
  @select(rows[(row + change).floor_mod(rows.size)])
}

pub fn App.change_number(edit self, change: Int) {
  proved require @screen is :menu

  if @puzzle is :graded(grade, number) and Number.of(number + change) is some(changed) {
    @select(:graded(grade, changed))
  }
}

pub fn App.ask_for_number(edit self, grade: Grade) {
  @notice = none
  @screen = :numbering(NumberEntry(grade))
}

pub fn App.add_digit(edit self, digit: Digit) {
  if edit @screen is :numbering(entry) { entry.add_digit(digit) }
}

pub fn App.paste_number(edit self, text: Str) {
  // It opens no puzzle and changes no plan.
  claim identical(self, App { ..old self, screen: @screen })
  claim (@screen is :numbering(_)) == ((old @screen) is :numbering(_))

  if edit @screen is :numbering(entry) { entry.paste(text) }
}

pub fn App.remove_digit(edit self) {
  if edit @screen is :numbering(entry) { entry.remove_digit() }
}

pub fn App.open_typed_number(edit self) {
  if edit @screen is :numbering(entry) {
    number = entry.number() else return entry.refuse()
    puzzle = PuzzleId.graded(entry.grade, number)
    @open(puzzle)
  }
}

// Goes on to the next puzzle, or to the menu after the last.
pub fn App.move_on(edit self) {
  if @puzzle.next() is some(next) { @open(next) } else { @show_menu() }
}

pub fn App.open(edit self, puzzle: PuzzleId) {
  claim @puzzle == puzzle and @screen is :planning

  @show_plan()
  @select(puzzle)
}

pub fn App.show_menu(edit self) {
  @notice = none
  @screen = :menu
}

pub fn App.show_plan(edit self) { @screen = :planning }

pub fn App.open_help(edit self) {
  @notice = none
  @shows_help = true
}

pub fn App.close_help(edit self) { @shows_help = false }

pub fn App.ask_to_quit(edit self) { @asks_to_quit = true }

pub fn App.keep_playing(edit self) { @asks_to_quit = false }

// They differ in nothing but whether the player is being asked to quit.
pub spec fn is_same_game(app: App, other: App) -> Bool {
  identical(app, App { ..other, asks_to_quit: app.asks_to_quit })
}

// How many puzzles have a tile in their plan.
pub fn App.plan_count(self) -> Int {
  shelved = @shelved.count((_, desk) => not desk.plan.tiles.is_empty())
  if @desk.plan.tiles.is_empty() { shelved } else { shelved + 1 }
}

pub fn App.record(self, puzzle: PuzzleId) -> Verdict { @records.get(puzzle) else :unfinished }

pub fn App.record_count(self) -> Int { @records.count((_, record) => record is not :unfinished) }

pub fn App.perfect_count(self, grade: Grade) -> Int {
  @records.count((puzzle, record) => {
    puzzle is :graded(its_grade, _) and its_grade == grade and record is :on_target
  })
}

pub fn App.has_work_to_lose(self) -> Bool {
  claim result == any puzzle: PuzzleId {
    @record(puzzle) is not :unfinished
      or (desk_of(self, puzzle) is some(desk) and desk.plan.tiles.size > 0)
  }

  @plan_count() > 0 or @record_count() > 0
}

pub fn App.place(edit self, tile: Tile) {
  proved require @screen is :planning and not @shows_help
  claim if can_place(old @desk, tile) {
    changes_to(old @desk, tiles_with(old @desk, tile), @desk) and @notice is none
  } else {
    identical(@desk, old @desk) and @notice is not none
  }

  @notice = none
  @desk.place(tile) catch why { @notice = words.refusal(@level, @desk.here(), tile, why) }
}

pub fn App.edit_desk(edit self, command: Command) {
  proved require @screen is :planning and not @shows_help
  claim obeys(old @desk, command, @desk)

  @notice = none
  @desk.apply(command)
}

pub fn App.play_round(edit self) {
  // The round that plays out is the one that was planned, from its start.
  claim @screen is :playing(playback)
    and playback.whose is :own
    and identical(playback.plan, old @desk.plan)
    and playback.tick == 0

  @notice = none
  @screen = :playing(Playback(:own, @desk.plan))
}

pub fn App.advance_playback(edit self) {
  claim if @screen is :playing(now) {
    (old @screen) is :playing(before)
      and now.whose == before.whose
      and identical(now.plan, before.plan)
  }

  // It skips no instant, and gives way only to the outcome, once the whole plan has been shown.
  claim if (old @screen) is :playing(before) {
    if @screen is :playing(now) {
      is_next_beat(before, now)
    } else {
      @screen is :outcome(_) and before.tick == before.plan.end().turn * ticks_per_turn
    }
  }

  if edit @screen is :playing(playback) and not playback.advance() { @show_outcome() }
}

pub fn App.play_fastest(edit self) {
  claim @screen is :playing(playback)
    and playback.whose is :fastest
    and identical(playback.plan, @level.best)
    and playback.tick == 0

  @notice = none
  @screen = :playing(Playback(:fastest, @level.best))
}

// This is always about the player's own plan, even after they've watched the fastest.
pub fn App.show_outcome(edit self) {
  claim is_as_good(@record(@puzzle), judge(@level, @desk.plan))

  @records[@puzzle] = better(@record(@puzzle), judge(@level, @desk.plan))
  @notice = none
  @screen = :outcome(words.review(@level, @desk.plan))
}
