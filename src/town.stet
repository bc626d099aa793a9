// A town is a group of players who play together. Its methods decide who is told what, and leave
// the sending to the hall.
import ./atlas { Atlas }
import ./command { Move, Name, Order }
import ./evidence
import ./game { Game }
import ./maps
import ./report
import ./turns { Color, Turns }
import ./words { Names }

pub const max_members = 6
pub const max_misses = 3  // An inspector who lets this many moves in a row time out is retired.

pub type ClientId = distinct Int

// Lines for one client, without the last newline.
pub data Letter { to: ClientId, text: Text }

// Why a command wasn't carried out, in words for the player who gave it.
pub data Refused { reason: Text }

const no_game = Refused { reason: "There's no game yet. Type start." }

// A member with no color is waiting for the next game, and watches any that's being played.
data Member { client: ClientId, name: Name, color: Color? = none }

// A game that's being played.
data Survey {
  game: Game,
  names: Names,
  asked_at: MonotonicTime,  // when the move that's due was asked for
  misses: Map<Color, Int> = Map(),
}

pub type Town { members: List<Member> = [], survey: Survey? = none }

pub fn Town.new() -> Town { Town {} }

pub fn Town.is_empty(self) -> Bool { @members.is_empty() }

fn Town.to_everyone(self, text: Str) -> List<Letter> {
  @members.map(member => Letter { to: member.client, text })
}

fn Town.seat_of(self, client: ClientId) -> Int {
  @members.find_where(member => member.client == client) else panic("the hall knows who is here")
}

pub fn Town.join(edit self, client: ClientId, name: Name) -> List<Letter> fails Refused {
  if @members.size >= max_members { fail Refused { reason: "That town is full." } }
  if @is_name_taken(name) { fail Refused { reason: "That name is taken." } }

  @members.push(Member { client, name })
  @to_everyone("{name} joins. In town: {@members.map(member => member.name).join(", ")}.")
}

// The name of an inspector who left stays on the board until the game ends.
fn Town.is_name_taken(self, name: Name) -> Bool {
  @members.any(member => member.name == name)
    or (@survey is some(survey) and survey.names.any((_, used) => used == name))
}

pub fn Town.leave(edit self, atlas: Atlas, client: ClientId) -> List<Letter> {
  seat = @seat_of(client)
  member = @members[seat]
  letters = @to_everyone("{member.name} leaves town.")
  @members.remove(seat)
  letters + if member.color is some(color) { @retire(atlas, color) } else { [] }
}

fn Town.retire(edit self, atlas: Atlas, color: Color) -> List<Letter> {
  edit survey = @survey else panic("members have colors only during a game")
  before = survey.game.board.turns
  survey.game.retire(color)
  @move_on(atlas, before)
}

pub fn Town.carry_out(edit self, atlas: Atlas, client: ClientId, order: Order) -> List<Letter>
    fails Refused {
  match order {
    :start => @start(atlas)
    :move(move) => @play(atlas, client, move)
    :map => @reply(client, (survey, color) => survey.overview(color))
    :notes => @reply(client, (survey, color) => survey.notebook(color))
    :odds(route) =>
      @reply(client, (survey, _) => words.quote(route, survey.game.board.odds(atlas, route)))
  }
}

// Answers a question about the game, in private. `answer` is given the asker's color.
fn Town.reply(self, client: ClientId, answer: fn(Survey, Color?) -> Text) -> List<Letter>
    fails Refused {
  survey = @survey else fail no_game
  [Letter { to: client, text: answer(survey, @members[@seat_of(client)].color) }]
}

fn Survey.overview(self, reader: Color?) -> Text {
  board = @game.board
  "{maps.streets(board)}\n{words.purses(board, @names)}\n{words.prompt(board, @names, reader)}"
}

fn Survey.notebook(self, reader: Color?) -> Text {
  pours = if reader is some(color) { @game.pours_of(color) } else { [] }
  words.notebook(@game.board, @names, pours)
}

fn Town.start(edit self, atlas: Atlas) -> List<Letter> fails Refused {
  if @survey is not none { fail Refused { reason: "A game is already being played." } }

  var names = Names()
  for seat, edit member in @members {
    member.color = Color.all[seat]
    names[Color.all[seat]] = member.name
  }

  survey = Survey { game: Game.generate(atlas, names.keys()), names, asked_at: Clock.monotonic() }
  @survey = survey
  @to_everyone(words.game_begins(survey.game.board, names))
    + @to_everyone(words.phase_begins(survey.game.board, names))
    + @ask_for_move()
}

fn Town.play(edit self, atlas: Atlas, client: ClientId, move: Move) -> List<Letter> fails Refused {
  seat = @seat_of(client)
  edit survey = @survey else fail no_game
  color = @members[seat].color
    else fail Refused { reason: "You're only watching until the next game." }
  before = survey.game.board.turns
  news = survey.make_move(atlas, color, move) catch refusal {
    fail Refused { reason: words.refusal(refusal) }
  }

  survey.misses[color] = 0
  var letters = @to_everyone(news)
  if move is :pour(street) {
    letters.push(Letter { to: client, text: "Only you know that it went in at {street.title}." })
  }

  letters + @move_on(atlas, before)
}

// Returns what everyone is told about the move.
fn Survey.make_move(edit self, atlas: Atlas, color: Color, move: Move) -> Text fails game.Refusal {
  match move {
    :pour(street) => {
      @game.pour(color, street)
      "{words.inspector(@names, color)} pours in secret."
    }
    :open(street) => words.opening(@names, @game.open(color, street))
    :stake(route, stake) => words.settlement(@names, @game.stake(atlas, color, route, stake))
    :pass => {
      @game.pass(color)
      "{words.inspector(@names, color)} passes."
    }
  }
}

pub fn Town.is_late(self, now: MonotonicTime, move_time: Duration) -> Bool {
  @survey is some(survey) and now - survey.asked_at >= move_time
}

// Passes for those who are due, if their time has run out.
pub fn Town.hurry(edit self, atlas: Atlas, move_time: Duration) -> List<Letter> {
  if not @is_late(Clock.monotonic(), move_time) { return [] }

  edit survey = @survey else panic("only a game can be late")
  before = survey.game.board.turns
  news = before.due().map(color => survey.miss_move(color))
  for edit member in @members {
    if member.color is some(color) and not survey.game.board.turns.playing.has(color) {
      member.color = none
    }
  }

  @to_everyone(news.join("\n")) + @move_on(atlas, before)
}

// Returns what everyone is told.
fn Survey.miss_move(edit self, color: Color) -> Text {
  who = words.inspector(@names, color)
  @misses.increment(color)
  if @misses.get(color) == max_misses {
    @game.retire(color)
    return "{who} has missed {max_misses} moves in a row, and is out of this game."
  }

  @game.pass(color) catch _ { panic("an inspector who is due may pass") }
  "{who} runs out of time."
}

// Announces what comes next, now that the turns have moved on from `before`.
fn Town.move_on(edit self, atlas: Atlas, before: Turns) -> List<Letter> {
  survey = @survey else panic("a game is being played")
  turns = survey.game.board.turns
  if turns.phase == :over { return @finish(atlas, survey) }

  if (turns.day, turns.phase) != (before.day, before.phase) {
    @to_everyone(words.phase_begins(survey.game.board, survey.names)) + @ask_for_move()
  } else if turns.due().any(color => not before.is_due(color)) {
    @ask_for_move()
  } else {
    []
  }
}

// Asks for a move from those who are due, and tells the others who they're waiting for.
fn Town.ask_for_move(edit self) -> List<Letter> {
  edit survey = @survey else panic("a game is being played")
  survey.asked_at = Clock.monotonic()
  @members.map(member => {
    Letter { to: member.client, text: words.prompt(survey.game.board, survey.names, member.color) }
  })
}

fn Town.finish(edit self, atlas: Atlas, survey: Survey) -> List<Letter> {
  secrets = survey.game.reveal() else panic("the game is over")
  links = evidence.explain(atlas, survey.game.board, secrets)
  letters = @to_everyone(words.phase_begins(survey.game.board, survey.names))
    + @to_everyone(report.write(survey.names, secrets, links))
    + @to_everyone(words.results(survey.game.board, survey.names))
  for edit member in @members { member.color = none }
  @survey = none
  letters
}
