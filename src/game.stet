// The rules of one game. All that's public is on the Board. The real drains and the pours are
// private to this module, so no other can show them by mistake.
part proofs/secrets/game, proofs/computers/game, proofs/arrows/game

import random
import ./atlas { Atlas }
import ./deduction
import ./network { Link, Network, flows }
import ./odds { Finding, Odds, Route, Stake, agrees, follows, sieve_for }
import ./street { Street }
import ./turns { Color, Day, Hour, Turns, goes_round, is_no_earlier }

pub const daily_budget = 20
pub const usual_fee = 1
pub const rush_fee = 5
const busy_street_count = 6

pub data Pour { day: Day, color: Color, street: Street }

// What everyone saw when an inspector lifted a cover.
pub data Opening { day: Day, hour: Hour, by: Color, street: Street, fee: Size, colors: List<Color> }

// A claim, and how it turned out.
pub data Settlement {
  day: Day,
  by: Color,
  finding: Finding,
  stake: Stake,
  odds: Odds,  // as they stood when it was staked
}

// What the claim added to its maker's purse, which is negative if it was wrong.
pub fn Settlement.gain(self) -> Int {
  if @finding.is_true { @odds.prize(@stake) } else { -@stake }
}

pub data Board {
  busy: List<Street>,
  turns: Turns,
  purses: Map<Color, Size>,
  openings: List<Opening> = [],
  settlements: List<Settlement> = [],
}

pub type Game { pub readonly board: Board, drains: Network, pours: List<Pour> = [] }
  // Every opening has shown just the colors that were poured that day at or upstream of it.
  claim every opening in @board.openings {
    every color: Color {
      opening.colors.has(color) == reaches(@drains, @pours, opening.day, color, opening.street)
    }
  }
  // Each color is poured at most once a day, and before any of that day's openings.
  claim @pours.all_distinct(pour => (pour.day, pour.color))
  claim every pour in @pours { is_past_pouring(@board.turns, pour.day, pour.color) }
  claim every opening in @board.openings { is_past_dawn(@board.turns, opening.day) }
  // Every claim has been judged by the real drains.
  claim every settlement in @board.settlements { settlement.finding.is_true_of(@drains) }
  // No claim has ever been paid that followed from those before it.
  claim every at, settlement in @board.settlements {
    if follows(settlement.finding.route, findings_of(@board.settlements[..at])) {
      settlement.odds.against == 0
    }
  }
  // Nothing that's on the board is ever changed or taken off it.
  claim every method {
    @board.settlements.starts_with(old @board.settlements)
      and @board.openings.starts_with(old @board.openings)
      and @board.busy == old @board.busy
  }
  // The drains never move, and no pour is ever changed or forgotten.
  claim every method { @drains == old @drains and @pours.starts_with(old @pours) }
  claim every method { is_no_earlier(@board.turns, old @board.turns) }

spec fn reaches(drains: Network, pours: [Pour], day: Day, color: Color, street: Street) -> Bool {
  any pour in pours {
    pour.day == day and pour.color == color and flows(drains, pour.street, street)
  }
}

spec fn is_past_dawn(turns: Turns, day: Day) -> Bool {
  day < turns.day or (day == turns.day and turns.phase != :dawn)
}

spec fn is_past_pouring(turns: Turns, day: Day, color: Color) -> Bool {
  is_past_dawn(turns, day) or (day == turns.day and not turns.waiting.has(color))
}

spec fn findings_of(settlements: [Settlement]) -> [Finding] {
  settlements.map(settlement => settlement.finding)
}

// How many things have been recorded. None is ever removed, so a move that adds none leaves all the
// records as they were.
spec fn record_count(game: Game) -> Int {
  game.pours.size + game.board.openings.size + game.board.settlements.size
}

pub type Refusal = not_your_move | pour_first | not_dawn | too_poor(Size)

pub fn Game.new(drains: Network, busy: [Street], colors: [Color]) -> Game {
  claim result.board.turns == Turns(colors) and record_count(result) == 0

  purses: Map<Color, Size> = Map.of(colors, color => (color, daily_budget))
  Game { board: Board { busy: copy busy, turns: Turns(colors), purses }, drains }
}

// The drains are one fair draw, and the busy streets are drawn apart, so they give no hint of them.
pub fn Game.generate(atlas: Atlas, colors: [Color]) -> Game {
  claim Atlas.draw.calls.size == 1 and draw_busy_streets.calls.size == 1
  claim any Atlas.draw(_) returned drains { result.drains == drains }
  claim any draw_busy_streets() returned busy { result.board.busy == busy }
  claim identical(result, Game(result.drains, result.board.busy, colors))

  busy = draw_busy_streets()
  Game(atlas.draw(), busy, colors)
}

fn draw_busy_streets() -> List<Street> {
  var rng = random.new(Random.below(Int.max_value()))
  busy = rng.sample(Street.all.filter(street => street != :outfall), busy_street_count)
  Street.all.filter(street => busy.has(street))
}

pub fn Board.purse(self, color: Color) -> Size {
  @purses.get(color) else panic("every inspector has a purse")
}

pub fn Board.fee(self, street: Street, hour: Hour) -> Size {
  claim (result > usual_fee) == (hour.is_rush and @busy.has(street))
  claim result == if hour is :eight | :five and @busy.has(street) { 5 } else { 1 }

  if hour.is_rush and @busy.has(street) { rush_fee } else { usual_fee }
}

pub fn Board.findings(self) -> List<Finding> {
  claim result == findings_of(@settlements)
  claim result.size == @settlements.size
  claim every at, settlement in @settlements { result[at] == settlement.finding }

  @settlements.map(settlement => settlement.finding)
}

pub fn Board.odds(self, atlas: Atlas, route: Route) -> Odds { Odds.of(atlas, @findings(), route) }

// The richest of those who stayed to the end. There's more than one in a tie.
pub fn Board.winners(self) -> List<Color> {
  claim every color: Color {
    result.has(color)
      == (@turns.playing.has(color) and every rival in @turns.playing {
        (@purses.get(rival) else 0) <= (@purses.get(color) else 0)
      })
  }

  @turns.playing.filter(color => @turns.playing.all(rival => @purse(rival) <= @purse(color)))
}

// Returns the hour, if it's this inspector's turn to open a manhole or stake a claim.
fn Board.check_turn(self, color: Color) -> Hour fails Refusal {
  if not @turns.is_due(color) { fail Refusal.not_your_move }
  :working(hour) = @turns.phase else fail Refusal.pour_first
  hour
}

// Each new day brings every inspector who's still playing a new budget.
fn Board.pay_for_days_since(edit self, day: Day) {
  claim identical(self, Board { ..old self, purses: @purses })
  claim every color: Color {
    is_paid = @turns.day != day and @turns.playing.has(color)
    @purses.get(color)
      == (old @purses).get(color).map(purse => purse + if is_paid { daily_budget } else { 0 })
  }

  if @turns.day == day { return }
  for color, edit purse in @purses {
    if @turns.playing.has(color) { purse += daily_budget }
  }
}

// How much an inspector's purse has changed, leaving out a new day's budget.
spec fn purse_change(before: Board, after: Board, color: Color) -> Int {
  is_paid = after.turns.day != before.turns.day and after.turns.playing.has(color)
  budget = if is_paid and before.purses.has(color) { daily_budget } else { 0 }
  (after.purses.get(color) else 0) - (before.purses.get(color) else 0) - budget
}

// Whether a move changed the mover's purse by `amount`, and nobody else's.
spec fn only_pays(before: Board, after: Board, mover: Color, amount: Int) -> Bool {
  every color: Color {
    purse_change(before, after, color) == if color == mover { amount } else { 0 }
  }
}

spec fn may_spend(board: Board, color: Color, coins: Int) -> Bool {
  board.turns.is_due(color) and board.purses.get(color) is some(purse) and coins <= purse
}

// Whether a move was the mover's to make, and handed the turn on.
spec fn takes_turn(before: Board, after: Board, mover: Color) -> Bool {
  before.turns.is_due(mover) and goes_round(before.turns, after.turns, mover, before.turns.playing)
}

fn Board.end_move(edit self, color: Color) {
  day = @turns.day
  @turns.end_move(color)
  @pay_for_days_since(day)
}

pub fn Game.pour(edit self, color: Color, street: Street) fails Refusal {
  claim if succeeds { record_count(self) == record_count(old self) + 1 }
  claim succeeds == (old @board.turns.phase == :dawn and (old @board.turns).is_due(color))
  claim @pours
    == if fails {
      old @pours
    } else {
      old @pours + [Pour { day: old @board.turns.day, color, street }]
    }

  claim only_pays(old @board, @board, color, 0)
  claim if fails { identical(self, old self) } else { takes_turn(old @board, @board, color) }

  if @board.turns.phase != :dawn { fail Refusal.not_dawn }
  if not @board.turns.is_due(color) { fail Refusal.not_your_move }

  @pours.push(Pour { day: @board.turns.day, color, street })
  @board.end_move(color)
}

// Dye runs all day, and has washed away by the next dawn.
fn Game.colors_at(self, street: Street) -> List<Color> {
  claim every color: Color {
    result.has(color) == reaches(@drains, @pours, @board.turns.day, color, street)
  }

  // They're listed in a fixed order, which says nothing about who poured first or nearest.
  Color.all.filter(color => @pours.any(pour => {
    pour.day == @board.turns.day
      and pour.color == color
      and @drains.drains_through(pour.street, street)
  }))
}

pub fn Game.open(edit self, color: Color, street: Street) -> Opening fails Refusal {
  claim if succeeds { record_count(self) == record_count(old self) + 1 }
  claim if fails { identical(self, old self) } else { takes_turn(old @board, @board, color) }
  claim succeeds
    == (old @board.turns.phase is :working(hour)
      and may_spend(old @board, color, (old @board).fee(street, hour)))
  claim if succeeds {
    result.street == street and @board.openings == old @board.openings + [result]
  }

  claim if succeeds { result.by == color and result.day == old @board.turns.day }
  claim if succeeds { old @board.turns.phase == :working(result.hour) }
  claim if succeeds { result.fee == (old @board).fee(street, result.hour) }
  claim if succeeds { only_pays(old @board, @board, color, -result.fee) }
  claim if succeeds {
    every dye: Color {
      result.colors.has(dye) == reaches(@drains, @pours, old @board.turns.day, dye, street)
    }
  }

  hour = @board.check_turn(color)
  (fee, purse) = (@board.fee(street, hour), @board.purse(color))
  if purse < fee { fail Refusal.too_poor(fee) }

  opening = Opening {
    day: @board.turns.day,
    hour,
    by: color,
    street,
    fee,
    colors: @colors_at(street),
  }

  @board.purses[color] = purse - fee
  @board.openings.push(opening)
  @board.end_move(color)
  opening
}

// Settles a claim at once. The game ends early if that leaves nothing to find out.
pub fn Game.stake(edit self, atlas: Atlas, color: Color, route: Route, stake: Stake) -> Settlement
    fails Refusal {
  claim if succeeds { record_count(self) == record_count(old self) + 1 }
  claim if fails { identical(self, old self) }
  claim succeeds == (old @board.turns.phase is :working(_) and may_spend(old @board, color, stake))
  claim if succeeds {
    result.stake == stake and result.odds == (old @board).odds(atlas, route)
  }

  claim if succeeds { result.by == color and result.day == old @board.turns.day }
  claim if succeeds { @board.settlements == old @board.settlements + [result] }
  claim if succeeds {
    result.finding == Finding { route, is_true: flows(@drains, route.from, route.through) }
  }

  claim if succeeds { only_pays(old @board, @board, color, result.gain()) }

  claim if succeeds {
    if leave_one_network(@board.findings()) {
      @board.turns.phase == :over and @board.turns.playing == old @board.turns.playing
    } else {
      takes_turn(old @board, @board, color)
    }
  }

  // A claim that follows from the settled ones neither earns nor costs anything.
  claim if succeeds and follows(route, (old @board).findings()) { result.gain() == 0 }

  // A right claim wins its prize, and a wrong one loses just its stake.
  claim if succeeds {
    if result.finding.is_true {
      result.gain() == result.odds.prize(stake)
    } else {
      result.gain() == -stake
    }
  }

  _ = @board.check_turn(color)
  purse = @board.purse(color)
  if purse < stake { fail Refusal.too_poor(stake) }

  finding = Finding { route, is_true: @drains.drains_through(route.from, route.through) }
  settlement = Settlement {
    day: @board.turns.day,
    by: color,
    finding,
    stake,
    odds: @board.odds(atlas, route),
  }

  @board.purses[color] = purse + settlement.gain()
  @board.settlements.push(settlement)
  if is_mapped(atlas, @board.findings()) { @board.turns.end_game() } else { @board.end_move(color) }

  settlement
}

// This mustn't look at the real drains, or the game's going on would be a clue to them.
fn is_mapped(atlas: Atlas, findings: [Finding]) -> Bool {
  claim result == leave_one_network(findings)

  sieve = sieve_for(findings)
  first =
    atlas.networks.find_where(network => sieve.passes(network)) else panic("the real drains fit")
  not atlas.networks[first + 1..].any(network => sieve.passes(network))
}

spec fn leave_one_network(findings: [Finding]) -> Bool {
  every one: Network {
    every other: Network {
      if agrees(one, findings) and agrees(other, findings) { one == other }
    }
  }
}

// At dawn, this means pouring no dye that day.
pub fn Game.pass(edit self, color: Color) fails Refusal {
  claim record_count(self) == record_count(old self)
  claim succeeds == (old @board.turns).is_due(color)
  claim only_pays(old @board, @board, color, 0)
  claim if fails { identical(self, old self) } else { takes_turn(old @board, @board, color) }

  if not @board.turns.is_due(color) { fail Refusal.not_your_move }
  @board.end_move(color)
}

// Dye that the inspector has poured today keeps running.
pub fn Game.retire(edit self, color: Color) {
  claim record_count(self) == record_count(old self)
  claim only_pays(old @board, @board, color, 0)
  claim goes_round(
    old @board.turns,
    @board.turns,
    color,
    (old @board.turns.playing).filter(other => other != color),
  )

  day = @board.turns.day
  @board.turns.retire(color)
  @board.pay_for_days_since(day)
}

// These are for that inspector's eyes only.
pub fn Game.pours_of(self, color: Color) -> List<Pour> {
  claim every pour in result { pour.color == color }

  @pours.filter(pour => pour.color == color)
}

pub data Secrets { drains: Network, pours: List<Pour> }

// Whether the secrets account for every color that was or wasn't seen, and for every verdict.
pub spec fn accounts_for(secrets: Secrets, board: Board) -> Bool {
  (every settlement in board.settlements { settlement.finding.is_true_of(secrets.drains) })
    and every opening in board.openings {
      every pour in secrets.pours {
        if pour.day == opening.day {
          opening.colors.has(pour.color) == flows(secrets.drains, pour.street, opening.street)
        }
      }
    }
}

// This is the only way to the real drains or to a rival's pours.
pub fn Game.reveal(self) -> Secrets? {
  claim (result is none) == (@board.turns.phase != :over)
  claim if result is some(secrets) { secrets.drains == @drains and secrets.pours == @pours }
  claim if result is some(secrets) { accounts_for(secrets, @board) }

  if @board.turns.phase == :over { Secrets { drains: @drains, pours: @pours } } else { none }
}
