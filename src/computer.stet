// How a computer inspector chooses its moves. It's given a Situation, and never a Game.
import random
import ./atlas { Atlas }
import ./command { Move, Skill }
import ./evidence
import ./game { Board, Pour, usual_fee }
import ./network { Census, Trail }
import ./odds { Finding, Odds, Route, Stake, max_stake, sieve_for }
import ./street { Street }
import ./turns { Color, Hour }

// Small stakes are what make a novice a fair match for a beginner.
table top_stake(skill: Skill) -> Stake {
  :novice => 5
  :expert => max_stake
}

// An expert pours at random into one of this many streets, so that rivals can't guess which.
const shortlist_size = 8

// While there's more to learn, a claim has to be worth this many times the top stake.
const patience = 2

// What a person in the computer's seat would know: the public board, and their own pours.
pub data Situation { skill: Skill, color: Color, board: Board, pours: List<Pour> }

// The computer has to be due. `luck` is its only source of chance.
pub fn Situation.choose(self, atlas: Atlas, luck: Int) -> Move {
  believed = census_of(atlas, @findings(), @rival_trails())
  :working(hour) = @board.turns.phase else return :pour(@pick_drain(believed, luck))

  street = @best_opening(believed, hour)
  if @best_bet(atlas, believed) is some(bet)
      and (street is none or bet.total_gain >= patience * top_stake(@skill) * believed.total) {
    return :stake(bet.route, bet.stake)
  }

  if street is some(best) { :open(best) } else { :pass }
}

// What the settled claims and its own dye have shown.
fn Situation.findings(self) -> List<Finding> {
  evidence.gather_clues(@board, @pours).map(clue => clue.finding)
}

// A novice ignores its rivals' colors. One that never showed may not have been poured at all.
fn Situation.rival_trails(self) -> List<Trail> {
  var trails = List<Trail>()
  if @skill == :novice { return trails }

  for openings in @board.openings.chunks_by(opening => opening.day) {
    for rival in Color.all {
      if rival == @color or not openings.any(each => each.colors.has(rival)) { continue }

      var trail = Trail()
      for opening in openings { trail.add(opening.street, opening.colors.has(rival)) }
      trails.push(trail)
    }
  }

  trails
}

fn census_of(atlas: Atlas, findings: [Finding], trails: [Trail]) -> Census {
  sieve = sieve_for(findings)
  var census = Census()
  for network in atlas.networks {
    if sieve.passes(network) and trails.all(trail => trail.fits(network)) { census.add(network) }
  }

  census
}

fn odds_in(census: Census, route: Route) -> Odds {
  in_favor = census.count(route.from, route.through)
  Odds { in_favor, against: census.total - in_favor }
}

// This is 0 for a route that's known either way, and greatest at even odds.
fn doubt(believed: Census, from: Street, through: Street) -> Int {
  odds = odds_in(believed, Route { from, through })
  odds.in_favor * odds.against
}

// Dye in the Outfall would show nothing. An expert favors the streets that it knows least about.
fn Situation.pick_drain(self, believed: Census, luck: Int) -> Street {
  var streets = Street.all.filter(street => street != :outfall), rng = random.new(luck)
  if @skill == :expert {
    streets.sort_by(from => -Street.all.sum(through => doubt(believed, from, through)))
    streets.truncate(shortlist_size)
  }

  rng.choice(streets) else panic("there are streets")
}

// The cheap manhole that would say most about today's dye, if any would say something. A street
// that's been opened today has nothing more to show.
fn Situation.best_opening(self, believed: Census, hour: Hour) -> Street? {
  day = @board.turns.day
  is_last_turn = day == turns.last_day and hour == :five
  if is_last_turn or @board.purse(@color) < usual_fee { return none }

  pour = try @pours.first_where(each => each.day == day)
  Street.all
    .filter(street => {
      @board.fee(street, hour) == usual_fee
        and not @board.openings.any(each => each.day == day and each.street == street)
        and doubt(believed, pour.street, street) > 0
    })
    .max_by(street => doubt(believed, pour.street, street))
}

// `total_gain` is what the claim would add to the purse, summed over the networks that the computer
// believes possible.
data Bet { route: Route, stake: Stake, total_gain: Int }

// The claim that would pay best on average, if any would pay. A novice has to be sure of it.
fn Situation.best_bet(self, atlas: Atlas, believed: Census) -> Bet? {
  stake = try Stake.of(min(@board.purse(@color), top_stake(@skill)))
  public = census_of(atlas, @board.findings(), [])
  var best: Bet? = none
  for from in Street.all {
    for through in Street.all {
      route = Route { from, through }
      odds = odds_in(believed, route)
      if @skill == :novice and odds.against > 0 { continue }

      total_gain = odds.in_favor * odds_in(public, route).prize(stake) - odds.against * stake
      if total_gain > (best?.total_gain else 0) { best = Bet { route, stake, total_gain } }
    }
  }

  best
}
