// Works out, once a game is over, what its dye and claims showed about each link of the network.
import ./atlas { Atlas }
import ./game { Board, Opening, Pour, Secrets, Settlement, accounts_for }
import ./network { Link, Network, flows }
import ./odds { Finding, Odds, Route, agrees, sieve_for }
import ./street { Street }

// A dye that was or wasn't in a manhole that was opened that day, or a settled claim.
pub type Source = dye(Pour) | claim(Settlement)

pub data Clue { finding: Finding, source: Source }

pub type Support =
  | proved(List<Clue>)  // No network without the link fits these, and none of them can be spared.
  | likely(Odds, List<Clue>)  // The odds go by all the clues. These are the ones that crossed it.

pub data Evidence { link: Link, support: Support }

pub fn Support.clues(self) -> [Clue] {
  match self {
    :proved(clues) | :likely(_, clues) => clues
  }
}

fn dye_clue(pour: Pour, opening: Opening) -> Clue {
  route = Route { from: pour.street, through: opening.street }
  Clue { finding: Finding { route, is_true: opening.colors.has(pour.color) }, source: :dye(pour) }
}

// Whether the clue reports something that was seen in this game.
spec fn happened(clue: Clue, board: Board, pours: [Pour]) -> Bool {
  match clue.source {
    :claim(settlement) => board.settlements.has(settlement) and settlement.finding == clue.finding
    :dye(pour) => pours.has(pour)
      and pour.street == clue.finding.route.from
      and any opening in board.openings {
        opening.day == pour.day
          and opening.street == clue.finding.route.through
          and opening.colors.has(pour.color) == clue.finding.is_true
      }
  }
}

spec fn is_in_every_network(route: Route) -> Bool {
  route.through == :outfall or route.through == route.from
}

spec fn has_route(clues: [Clue], route: Route) -> Bool {
  any clue in clues { clue.finding.route == route }
}

// Returns one clue for each route that the game tested. Dye counts even where every network would
// show it, since it was seen to run there. A claim that every network fits traces nothing.
pub fn gather_clues(board: Board, pours: [Pour]) -> List<Clue> {
  claim every clue in result { happened(clue, board, pours) }
  claim every clue in result {
    clue.source is :dye(_) or not is_in_every_network(clue.finding.route)
  }

  // Nothing else is left out.
  claim every settlement in board.settlements {
    is_in_every_network(settlement.finding.route) or has_route(result, settlement.finding.route)
  }

  claim every opening in board.openings {
    every pour in pours {
      if pour.day == opening.day {
        has_route(result, Route { from: pour.street, through: opening.street })
      }
    }
  }

  dyes = board.openings.flat_map(opening => {
    pours.filter(pour => pour.day == opening.day).map(pour => dye_clue(pour, opening))
  })

  claims = board.settlements
    .filter(each => could_be_wrong(each.finding.route))
    .map(each => Clue { finding: each.finding, source: :claim(each) })
  seen = dyes + claims
  var tested = Set<Route>(), clues = List<Clue>()
  for done, clue in seen {
    invariant every route in tested { has_route(clues, route) }
    invariant every earlier in seen[..done] { has_route(clues, earlier.finding.route) }

    if tested.add(clue.finding.route) { clues.push(clue) }
  }

  clues
}

fn could_be_wrong(route: Route) -> Bool {
  route.through != :outfall and route.through != route.from
}

// Returns the evidence for each link of the real network, in the order of the streets.
pub fn explain(atlas: Atlas, board: Board, secrets: Secrets) -> List<Evidence> {
  proved require accounts_for(secrets, board)
  claim result.size == 15
  claim every street: Street {
    street == :outfall or any evidence in result { evidence.link.from == street }
  }

  claim every evidence in result { evidence.link.is_in(secrets.drains) }
  claim every evidence in result {
    every clue in evidence.support.clues() {
      happened(clue, board, secrets.pours) and clue.finding.is_true_of(secrets.drains)
    }
  }

  claim every evidence in result {
    if evidence.support is :proved(cited) {
      (every network: Network { not is_alternative(network, evidence.link, cited) })
        and every clue in cited { rules_something_out(clue) }
    }
  }

  claim every evidence in result {
    is_weighed(evidence.support, atlas, evidence.link, gather_clues(board, secrets.pours))
  }

  claim every evidence in result { is_traced(evidence, board, secrets) }

  clues = gather_clues(board, secrets.pours)
  prove every clue in clues { clue.finding.is_true_of(secrets.drains) }
  possible = positions_that_fit(atlas, clues)
  Street.all.filter(street => street != :outfall).map(from => {
    link = Link { from, to: secrets.drains.pipes[Int(from)] }
    evidence = Evidence { link, support: weigh(atlas, possible, secrets.drains, link, clues) }
    prove is_traced(evidence, board, secrets)
    evidence
  })
}

// Whether an unproved link cites all that was traced through it, and nothing else.
spec fn is_traced(evidence: Evidence, board: Board, secrets: Secrets) -> Bool {
  :likely(_, cited) = evidence.support else return true
  cites_all_dye(cited, evidence.link, board, secrets)
    and cites_all_claims(cited, evidence.link, board, secrets.drains)
    and every clue in cited {
      clue.finding.is_true and runs_through(secrets.drains, clue.finding.route, evidence.link)
    }
}

// Whether water on this route passes along the link.
spec fn runs_through(drains: Network, route: Route, link: Link) -> Bool {
  flows(drains, route.from, link.from) and flows(drains, link.to, route.through)
}

spec fn cites_all_dye(cited: [Clue], link: Link, board: Board, secrets: Secrets) -> Bool {
  every opening in board.openings {
    every pour in secrets.pours {
      route = Route { from: pour.street, through: opening.street }
      was_seen = pour.day == opening.day and opening.colors.has(pour.color)
      if was_seen and runs_through(secrets.drains, route, link) { has_route(cited, route) }
    }
  }
}

spec fn cites_all_claims(cited: [Clue], link: Link, board: Board, drains: Network) -> Bool {
  every settlement in board.settlements {
    route = settlement.finding.route
    if settlement.finding.is_true and runs_through(drains, route, link) {
      is_in_every_network(route) or has_route(cited, route)
    }
  }
}

spec fn fits_clues(network: Network, clues: [Clue]) -> Bool {
  every clue in clues { clue.finding.is_true_of(network) }
}

// Dye that showed at the Outfall doesn't, so it's never part of a proof.
spec fn rules_something_out(clue: Clue) -> Bool {
  any network: Network { not clue.finding.is_true_of(network) }
}

// Whether the odds count the networks that fit the clues, with the link and without it. A link is
// only called likely if there's one without it.
spec fn is_weighed(support: Support, atlas: Atlas, link: Link, clues: [Clue]) -> Bool {
  :likely(odds, _) = support else return true
  possible = atlas.networks.filter(network => fits_clues(network, clues))
  odds.in_favor == possible.count(network => link.is_in(network))
    and odds.against == possible.size - odds.in_favor
    and odds.against > 0
}

spec fn are_positions_that_fit(positions: [u32], networks: [Network], clues: [Clue]) -> Bool {
  possible = networks.filter(network => fits_clues(network, clues))
  positions.size == possible.size
    and every nth, at in positions { networks.get(at) == possible[nth] }
}

// With few clues, a copy of the networks themselves would take megabytes.
fn positions_that_fit(atlas: Atlas, clues: [Clue]) -> List<u32> {
  claim are_positions_that_fit(result, atlas.networks, clues)

  findings = clues.map(clue => clue.finding)
  sieve = sieve_for(findings)
  var possible = List<u32>()
  for at, network in atlas.networks {
    prove agrees(network, findings) == fits_clues(network, clues)
    if sieve.passes(network) { possible.push(u32(at)) }
  }

  possible
}

fn weigh(atlas: Atlas, possible: [u32], drains: Network, link: Link, clues: [Clue]) -> Support {
  proved require are_positions_that_fit(possible, atlas.networks, clues)
  claim is_weighed(result, atlas, link, clues)
  claim every clue in result.clues() { clues.has(clue) }
  claim if result is :proved(cited) {
    (every network: Network { not is_alternative(network, link, cited) })
      and every clue in cited { rules_something_out(clue) }
  }

  claim if result is :likely(_, cited) {
    every clue in clues { cited.has(clue) == crosses(drains, clue.finding, link) }
  }

  in_favor = possible.count(at => link.is_in(atlas.networks[at]))
  if in_favor == possible.size { return :proved(pick_proof(atlas, link, clues)) }

  odds = Odds { in_favor, against: possible.size - in_favor }
  :likely(odds, clues.filter(clue => crosses(drains, clue.finding, link)))
}

// Whether the finding is of water that ran through the link on its way.
fn crosses(drains: Network, finding: Finding, link: Link) -> Bool {
  finding.is_true
    and drains.drains_through(finding.route.from, link.from)
    and drains.drains_through(link.to, finding.route.through)
}

// Whether this network lacks the link, and yet fits the clues.
fn is_alternative(network: Network, link: Link, clues: [Clue]) -> Bool {
  not link.is_in(network) and clues.all(clue => clue.finding.is_true_of(network))
}

// Given clues that force the link, returns some that still do, of which none can be left out.
fn pick_proof(atlas: Atlas, link: Link, clues: [Clue]) -> List<Clue> {
  claim every network in atlas.networks { not is_alternative(network, link, result) }
  claim every clue in result { clues.has(clue) and rules_something_out(clue) }

  // Clues about the link's own streets make the plainest proofs, so they're tried first.
  ranked = clues.sorted_by(clue => {
    route = clue.finding.route
    (route.from != link.from, route.through != link.to and route.through != link.from)
  })

  var needed = List<Clue>()
  for done, network in atlas.networks {
    invariant every earlier in atlas.networks[..done] { not is_alternative(earlier, link, needed) }

    if not is_alternative(network, link, needed) { continue }
    clue = ranked.first_where(each => not each.finding.is_true_of(network))
      else panic("the clues force the link")
    needed.push(clue)
  }

  // A later clue may have made an earlier one needless.
  for at in reverse 0..needed.size {
    rest = needed[..at] + needed[at + 1..]
    if not atlas.networks.any(network => is_alternative(network, link, rest)) { needed = rest }
  }

  needed
}
