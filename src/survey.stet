// A game as its players meet it: with their names, a time limit, and words for all that happens.
part proofs/secrets/survey, proofs/seats/survey, proofs/computers/survey, proofs/arrows/survey

import ./atlas { Atlas }
import ./command { Move, Question, Skill }
import ./computer { Situation }
import ./deduction
import ./evidence
import ./game { Game, Pour, Refusal }
import ./maps
import ./network { Link }
import ./odds { Route }
import ./report
import ./turns { Color, Turns }
import ./words { Names }

pub const max_misses = 3  // An inspector who lets this many moves in a row time out is retired.

// A prompt asks for a move from those who are due, and tells the rest who they're waiting for.
pub type Notice = to_all(Text) | to_one(Color, Text) | prompt

pub type Computers = Map<Color, Skill>

pub type Survey {
  game: Game,
  pub readonly names: Names,
  computers: Computers,
  asked_at: MonotonicTime,  // when the move that's due was asked for
  misses: Map<Color, Int> = Map(),
}

pub fn Survey.new(
  take game: Game,
  names: Names,
  computers: Computers,
  now: MonotonicTime,
) -> Survey {
  Survey { game, names, computers, asked_at: now }
}

pub fn Survey.introduction(self) -> List<Notice> {
  board = @game.board
  [:to_all(words.game_begins(board, @names)), :to_all(words.phase_begins(board, @names)), :prompt]
}

pub fn Survey.is_over(self) -> Bool { @game.board.turns.phase == :over }

// Once the game is over, these are the inspectors who stayed to the end.
pub fn Survey.still_playing(self) -> [Color] { @game.board.turns.playing }

// In these, `reader` is none for someone who joined during the game.
pub fn Survey.prompt(self, reader: Color?) -> Text { words.prompt(@game.board, @names, reader) }

pub fn Survey.answer(self, atlas: Atlas, reader: Color?, question: Question) -> Text {
  match question {
    :map => @overview(reader)
    :drains => words.sketch(@proved_links(atlas, reader))
    :notes => @notebook(reader)
    :odds(route) => @quote(atlas, route)
  }
}

fn Survey.overview(self, reader: Color?) -> Text {
  "{maps.streets(@game.board)}\n{words.purses(@game.board, @names)}\n{@prompt(reader)}"
}

fn Survey.proved_links(self, atlas: Atlas, reader: Color?) -> List<Link> {
  deduction.proved_links(atlas, @game.board, reader, @own_pours(reader))
}

fn Survey.notebook(self, reader: Color?) -> Text {
  words.notebook(@game.board, @names, @own_pours(reader))
}

fn Survey.own_pours(self, reader: Color?) -> List<Pour> {
  if reader is some(color) { @game.pours_of(color) } else { [] }
}

fn Survey.quote(self, atlas: Atlas, route: Route) -> Text {
  words.quote(route, @game.board.odds(atlas, route))
}

// At dawn several can be due, and this is the first of them.
pub fn Survey.computer_due(self) -> Color? {
  claim if result is some(color) { @computers.has(color) and @game.board.turns.is_due(color) }

  @game.board.turns.due().first_where(color => @computers.has(color))
}

// All that the computer that's due is given to go by. It's what `map` and `notes` show a person.
pub fn Survey.situation(self) -> Situation? {
  color = try @computer_due()
  Situation { skill: @computers[color], color, board: @game.board, pours: @game.pours_of(color) }
}

pub fn Survey.play(
  edit self,
  atlas: Atlas,
  color: Color,
  move: Move,
  now: MonotonicTime,
) -> List<Notice> fails Refusal {
  // What's played is the move that was asked for, by the inspector who asked.
  claim before Game.pour(_, by, street) { by == color and move == :pour(street) }
  claim before Game.open(_, by, street) { by == color and move == :open(street) }
  claim before Game.stake(_, _, by, route, stake) { by == color and move == :stake(route, stake) }
  claim before Game.pass(_, by) { by == color and move == :pass }

  before = @game.board.turns
  who = words.inspector(@names, color)
  news: List<Notice> = match move {
    :pour(street) => {
      @game.pour(color, street)
      [
        :to_all("{who} pours in secret."),
        :to_one(color, "Only you know that it went in at {street.title}."),
      ]
    }
    :open(street) => [:to_all(words.opening(@names, @game.open(color, street)))]
    :stake(route, stake) => [
      :to_all(words.settlement(@names, @game.stake(atlas, color, route, stake))),
    ]
    :pass => {
      @game.pass(color)
      [:to_all("{who} passes.")]
    }
  }

  @misses[color] = 0
  news + @move_on(atlas, before, now)
}

pub fn Survey.retire(edit self, atlas: Atlas, color: Color, now: MonotonicTime) -> List<Notice> {
  before = @game.board.turns
  @game.retire(color)
  @move_on(atlas, before, now)
}

// The first person who is due, if their time has run out. A computer isn't timed, since it can be
// late only when the server is busy.
pub fn Survey.late_person(self, move_time: Duration, now: MonotonicTime) -> Color? {
  if now - @asked_at < move_time { return none }
  person = try @game.board.turns.waiting.first_where(color => not @computers.has(color))
  if @game.board.turns.is_due(person) { person } else { none }
}

// Passes for a person who is late, if there is one.
pub fn Survey.hurry(
  edit self,
  atlas: Atlas,
  move_time: Duration,
  now: MonotonicTime,
) -> List<Notice> {
  color = @late_person(move_time, now) else return []
  before = @game.board.turns
  news = @miss_move(color)
  [news] + @move_on(atlas, before, now)
}

fn Survey.miss_move(edit self, color: Color) -> Notice {
  claim every other: Color {
    has_seat(self, other)
        == (has_seat(old self, other) and not (other == color and misses_of(old self, color) == 2))
      and misses_of(self, other) <= misses_of(old self, other) + if other == color { 1 } else { 0 }
  }

  who = words.inspector(@names, color)
  @misses.increment(color)
  if @misses.get(color) == max_misses {
    @game.retire(color)
    return :to_all("{who} has missed {max_misses} moves in a row, and is out of this game.")
  }

  @game.pass(color) catch _ { panic("an inspector who is due may pass") }
  :to_all("{who} runs out of time.")
}

// Announces what comes next, now that the turns have moved on from `before`.
fn Survey.move_on(edit self, atlas: Atlas, before: Turns, now: MonotonicTime) -> List<Notice> {
  claim identical(self, Survey { ..old self, asked_at: @asked_at })

  board = @game.board
  heading = Notice.to_all(words.phase_begins(board, @names))
  if @game.reveal() is some(secrets) {
    links = evidence.explain(atlas, board, secrets)
    return [
      heading,
      :to_all(report.write(@names, secrets, links)),
      :to_all(words.results(board, @names)),
    ]
  }

  is_new_phase = (board.turns.day, board.turns.phase) != (before.day, before.phase)
  if not is_new_phase and board.turns.due().all(color => before.is_due(color)) { return [] }

  @asked_at = now
  if is_new_phase { [heading, :prompt] } else { [:prompt] }
}
