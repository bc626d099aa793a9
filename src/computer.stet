// How a computer inspector chooses its moves. It's given a Situation, and never a Game.
import random
import ./atlas { Atlas }
import ./command { Move, Skill }
import ./deduction
import ./game { Board, Pour, Secrets, accounts_for, usual_fee }
import ./network { Census, Network, Trail, counted, flows }
import ./odds { Finding, Odds, Route, Stake, agrees, follows, max_stake, sieve_for, tally }
import ./street { Street }
import ./turns { Color, Hour }

// Small stakes are what make a novice a fair match for a beginner.
table top_stake(skill: Skill) -> Stake {
  :novice => 5
  :expert => max_stake
}

// An expert pours at random into one of this many streets, so that rivals can't guess which.
const shortlist_size = 8

// While there's more to learn, a claim has to be worth this many times the top stake.
const patience = 2

// What a person in the computer's seat would know: the public board, and their own pours.
pub data Situation { skill: Skill, color: Color, board: Board, pours: List<Pour> }

// The computer has to be due. `luck` is its only source of chance.
pub fn Situation.choose(self, atlas: Atlas, luck: Int) -> Move {
  claim (result is :pour(_)) == (@board.turns.phase is not :working(_))
  claim if result is :open(street) { may_open(self, street) }
  claim if result is :stake(route, stake) { may_stake(self, atlas, route, stake) }

  // A novice is never wrong.
  claim if result is :stake(route, _) and @skill == :novice {
    every drains: Network {
      if accounts_for(Secrets { drains, pours: @pours }, @board) {
        flows(drains, route.from, route.through)
      }
    }
  }

  :working(hour) = @board.turns.phase else return :pour(@pick_drain(atlas, luck))

  known = deduction.findings(@board, @pours)
  believed = census_of(atlas, known, @rival_trails())
  street = @best_opening(believed, hour)
  if @best_bet(believed, census_of(atlas, @board.findings(), [])) is some(bet)
      and (street is none or bet.total_gain >= patience * top_stake(@skill) * believed.total) {
    proof fewer_fit(atlas.networks, known, @board.findings(), bet.route)
    proof none_against(atlas, known, bet.route)
    return :stake(bet.route, bet.stake)
  }

  if street is some(best) { :open(best) } else { :pass }
}

// Whether it can pay, and the street hasn't been opened today.
spec fn may_open(situation: Situation, street: Street) -> Bool {
  board = situation.board
  board.turns.phase is :working(hour)
    and board.purses.get(situation.color) is some(purse)
    and board.fee(street, hour) <= purse
    and every each in board.openings { each.day != board.turns.day or each.street != street }
}

// Whether it can pay, and `odds` would show a claim that could be right and would win a coin.
spec fn may_stake(situation: Situation, atlas: Atlas, route: Route, stake: Stake) -> Bool {
  situation.board.purses.get(situation.color) is some(purse)
    and stake <= purse
    and if situation.board.odds(atlas, route) returns quote {
      quote.in_favor > 0 and quote.prize(stake) >= 1
    }
}

// A novice ignores its rivals' colors.
fn Situation.rival_trails(self) -> List<Trail> {
  claim if @skill == :novice { result.is_empty() }

  if @skill == :novice { [] } else { deduction.rival_trails(@board, @color) }
}

fn census_of(atlas: Atlas, findings: [Finding], trails: [Trail]) -> Census {
  claim counts(result, atlas.networks, findings, trails.is_empty())

  sieve = sieve_for(findings)
  var census = Census()
  for network in atlas.networks {
    if sieve.passes(network) and trails.all(trail => trail.fits(network)) { census.add(network) }
  }

  census
}

// Whether the census is of networks that fit the findings, and if `is_whole`, of all those that do.
spec fn counts(census: Census, networks: [Network], findings: [Finding], is_whole: Bool) -> Bool {
  every route: Route {
    in_favor = counted(census, route.from, route.through)
    in_favor <= tally(networks, findings, route, true)
      and if is_whole {
        in_favor == tally(networks, findings, route, true)
          and census.total - in_favor == tally(networks, findings, route, false)
      }
  }
}

fn odds_in(census: Census, route: Route) -> Odds {
  in_favor = census.count(route.from, route.through)
  Odds { in_favor, against: census.total - in_favor }
}

// This is 0 for a route that's known either way, and greatest at even odds.
fn doubt(believed: Census, from: Street, through: Street) -> Int {
  odds = odds_in(believed, Route { from, through })
  odds.in_favor * odds.against
}

// Dye in the Outfall would show nothing. An expert favors the streets that it knows least about.
fn Situation.pick_drain(self, atlas: Atlas, luck: Int) -> Street {
  var streets = Street.all.filter(street => street != :outfall), rng = random.new(luck)
  if @skill == :expert {
    believed = census_of(atlas, deduction.findings(@board, @pours), @rival_trails())
    streets.sort_by(from => -Street.all.sum(through => doubt(believed, from, through)))
    streets.truncate(shortlist_size)
  }

  rng.choice(streets) else panic("there are streets")
}

// The cheap manhole that would say most about today's dye, if any would say something. A street
// that's been opened today has nothing more to show.
fn Situation.best_opening(self, believed: Census, hour: Hour) -> Street? {
  claim if result is some(street) and @board.turns.phase == :working(hour) {
    may_open(self, street)
  }

  day = @board.turns.day
  is_last_turn = day == turns.last_day and hour == :five
  if is_last_turn or @board.purse(@color) < usual_fee { return none }

  pour = try @pours.first_where(each => each.day == day)
  Street.all
    .filter(street => {
      @board.fee(street, hour) == usual_fee
        and not @board.openings.any(each => each.day == day and each.street == street)
        and doubt(believed, pour.street, street) > 0
    })
    .max_by(street => doubt(believed, pour.street, street))
}

// `total_gain` is what the claim would add to the purse, summed over the networks that the computer
// believes possible.
data Bet { route: Route, stake: Stake, total_gain: Int }

// The claim that would pay best on average, if any would pay. A novice has to be sure of it.
fn Situation.best_bet(self, believed: Census, public: Census) -> Bet? {
  claim if result is some(bet) { is_sound(bet, self, believed, public) }

  stake = try Stake.of(min(@board.purse(@color), top_stake(@skill)))
  var best: Bet? = none
  for from in Street.all {
    invariant if best is some(bet) { is_sound(bet, self, believed, public) }

    for through in Street.all {
      invariant if best is some(bet) { is_sound(bet, self, believed, public) }

      route = Route { from, through }
      odds = odds_in(believed, route)
      if @skill == :novice and odds.against > 0 { continue }

      total_gain = odds.in_favor * odds_in(public, route).prize(stake) - odds.against * stake
      if total_gain > (best?.total_gain else 0) { best = Bet { route, stake, total_gain } }
    }
  }

  best
}

spec fn is_sound(bet: Bet, situation: Situation, believed: Census, public: Census) -> Bool {
  believed_in = counted(believed, bet.route.from, bet.route.through)
  in_favor = counted(public, bet.route.from, bet.route.through)
  bet.total_gain > 0
    and situation.board.purses.get(situation.color) is some(purse)
    and bet.stake <= purse
    and believed_in > 0
    and (situation.skill == :expert or believed_in == believed.total)
    and bet.stake * (public.total - in_favor) >= in_favor
}

proof fn fewer_fit(networks: [Network], more: [Finding], fewer: [Finding], route: Route) {
  require every drains: Network {
    if agrees(drains, more) { agrees(drains, fewer) }
  }

  claim tally(networks, more, route, true) <= tally(networks, fewer, route, true)
}

proof fn none_against(atlas: Atlas, findings: [Finding], route: Route) {
  claim if tally(atlas.networks, findings, route, false) == 0 { follows(route, findings) }
}
