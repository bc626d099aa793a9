// What a claim is worth. That depends only on the claims that were settled in public, so a quote
// gives away nothing about the real drains or anyone's dye.
import ./atlas { Atlas }
import ./network { Network, Sieve, flows }
import ./street { Street }

pub const max_stake = 10
pub const max_odds = 5  // Without a limit, one lucky long shot would decide the game.

pub type Stake = Int where 1 <= it <= max_stake

// What a player claims: that one street drains through another.
pub data Route { from: Street, through: Street }

// Something that's been learned about a route.
pub data Finding { route: Route, is_true: Bool }

pub fn Finding.is_true_of(self, network: Network) -> Bool {
  network.drains_through(@route.from, @route.through) == @is_true
}

pub fn sieve_for(findings: [Finding]) -> Sieve {
  claim every network: Network { result.passes(network) == agrees(network, findings) }

  var sieve = Sieve()
  for finding in findings {
    sieve.add(finding.route.from, finding.route.through, finding.is_true)
  }

  sieve
}

pub spec fn agrees(network: Network, findings: [Finding]) -> Bool {
  every finding in findings {
    flows(network, finding.route.from, finding.route.through) == finding.is_true
  }
}

// Whether no network could agree with the findings and lack the route.
pub spec fn follows(route: Route, findings: [Finding]) -> Bool {
  every network: Network {
    if agrees(network, findings) { flows(network, route.from, route.through) }
  }
}

// Of the networks that fit the findings, how many have a route and how many don't.
pub data Odds { in_favor: Size, against: Size }

pub spec fn tally(networks: [Network], findings: [Finding], route: Route, is_true: Bool) -> Int {
  networks.count(
    each => agrees(each, findings) and flows(each, route.from, route.through) == is_true
  )
}

pub fn Odds.of(atlas: Atlas, findings: [Finding], route: Route) -> Odds {
  claim (result.against == 0) == follows(route, findings)
  claim result.in_favor == tally(atlas.networks, findings, route, true)
  claim result.against == tally(atlas.networks, findings, route, false)

  sieve = sieve_for(findings)
  var odds = Odds { in_favor: 0, against: 0 }
  for done, network in atlas.networks {
    invariant every earlier in atlas.networks[..done] {
      if odds.against == 0 and agrees(earlier, findings) {
        flows(earlier, route.from, route.through)
      }
    }

    if not sieve.passes(network) { continue }
    if network.drains_through(route.from, route.through) {
      odds.in_favor += 1
    } else {
      odds.against += 1
    }
  }

  odds
}

// What a right claim wins, on top of getting its stake back. These are fair odds, rounded down.
pub fn Odds.prize(self, stake: Stake) -> Size {
  claim if @against == 0 { result == 0 }
  claim result <= stake * max_odds

  // Over all the networks that could be real, a guess never wins more than it loses.
  claim result * @in_favor <= stake * @against

  // Nor is a claim underpaid by as much as a coin, short of the limit.
  claim @against == 0 or result == stake * max_odds or (result + 1) * @in_favor > stake * @against

  if @against == 0 { return 0 }
  if @against >= @in_favor * max_odds { return stake * max_odds }
  stake * @against / @in_favor
}

// This is none if no stake would win a coin.
pub fn Odds.least_winning_stake(self) -> Stake? {
  claim every stake: Stake {
    (@prize(stake) > 0) == (result is some(least) and stake >= least)
  }

  if @against == 0 { return none }
  Stake.of(max(@in_favor.ceil_div(@against), 1))
}

// The commonest ways for a claim to follow, which show that `follows` means what players expect.
pub proof fn a_repeat_follows(route: Route, findings: [Finding]) {
  require findings.has(Finding { route, is_true: true })
  claim follows(route, findings)
}

pub proof fn a_chain_follows(first: Route, second: Route, findings: [Finding]) {
  require first.through == second.from
  require follows(first, findings), follows(second, findings)
  claim follows(Route { from: first.from, through: second.through }, findings)

  prove every drains: Network {
    if agrees(drains, findings) { flows(drains, first.from, second.through) }
  } by {
    network.routes_join_up(drains, first.from, first.through, second.through)
  }
}
