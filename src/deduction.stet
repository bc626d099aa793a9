// What one reader can work out during a game, from the public board and their own pours.
import ./atlas { Atlas }
import ./game { Board, Opening, Pour, Secrets, accounts_for }
import ./network { Link, Network, Sieve, Trail, flows, leaves }
import ./odds { Finding, Route, agrees, sieve_for }
import ./street { Street }
import ./turns { Color, Day, last_day }

// What the settled claims and the reader's own dye have shown.
pub fn findings(board: Board, own_pours: [Pour]) -> List<Finding> {
  claim every drains: Network {
    agrees(drains, result) == accounts_for(Secrets { drains, pours: own_pours }, board)
  }

  claim every drains: Network {
    if agrees(drains, result) { agrees(drains, board.findings()) }
  }

  board.findings() + own_pours.flat_map(pour => {
    board.openings.filter(opening => opening.day == pour.day).map(opening => Finding {
      route: Route { from: pour.street, through: opening.street },
      is_true: opening.colors.has(pour.color),
    })
  })
}

// Whether this color, poured at `from`, would have shown in just the openings that it did that day.
pub spec fn explains(
  drains: Network,
  from: Street,
  openings: [Opening],
  day: Day,
  color: Color,
) -> Bool {
  every opening in openings {
    if opening.day == day {
      opening.colors.has(color) == flows(drains, from, opening.street)
    }
  }
}

// Whether a color's showings on one day could have come about, by a pour somewhere or by none.
pub spec fn could_show(drains: Network, board: Board, day: Day, color: Color) -> Bool {
  (every opening in board.openings { opening.day != day or not opening.colors.has(color) })
    or any from: Street { explains(drains, from, board.openings, day, color) }
}

spec fn fits_trails(drains: Network, trails: [Trail]) -> Bool {
  every trail in trails { trail.fits(drains) }
}

// Each day's trail of each color but the reader's. A color that never showed tells nothing, since
// it could have gone straight into the Outfall, or not been poured at all.
pub fn rival_trails(board: Board, reader: Color?) -> List<Trail> {
  claim every drains: Network {
    fits_trails(drains, result) == every day: Day {
      every rival: Color { rival == reader or could_show(drains, board, day, rival) }
    }
  }

  var trails = List<Trail>()
  for day in 1..last_day + 1 {
    invariant every drains: Network {
      fits_trails(drains, trails) == every earlier: Day {
        every rival: Color {
          earlier >= day or rival == reader or could_show(drains, board, earlier, rival)
        }
      }
    }

    trails += trails_on(board, day, reader)
  }

  trails
}

fn trails_on(board: Board, day: Day, reader: Color?) -> List<Trail> {
  claim every drains: Network {
    fits_trails(drains, result)
      == every rival: Color { rival == reader or could_show(drains, board, day, rival) }
  }

  Color.all
    .filter(rival => {
      rival != reader and board.openings.any(each => each.day == day and each.colors.has(rival))
    })
    .map(rival => trail_of(board, day, rival))
}

fn trail_of(board: Board, day: Day, color: Color) -> Trail {
  claim every drains: Network {
    result.fits(drains) == any from: Street { explains(drains, from, board.openings, day, color) }
  }

  var trail = Trail()
  for done, opening in board.openings {
    invariant every drains: Network {
      every from: Street {
        leaves(drains, from, trail) == explains(drains, from, board.openings[..done], day, color)
      }
    }

    if opening.day == day { trail.add(opening.street, opening.colors.has(color)) }
  }

  trail
}

// Whether the drains could run like this, for all that the reader has seen.
pub spec fn is_possible(drains: Network, board: Board, reader: Color?, own_pours: [Pour]) -> Bool {
  accounts_for(Secrets { drains, pours: own_pours }, board) and every day: Day {
    every rival: Color { rival == reader or could_show(drains, board, day, rival) }
  }
}

// The links that are in every network that fits what the reader has seen. The final report may
// prove more, but only by its knowing where rivals poured. `reader` is none for someone who joined
// during the game.
pub fn proved_links(atlas: Atlas, board: Board, reader: Color?, own_pours: [Pour]) -> List<Link> {
  claim every link: Link {
    result.has(link) == every drains: Network {
      if is_possible(drains, board, reader, own_pours) { link.is_in(drains) }
    }
  }

  claim result.all_distinct(link => link)

  (sieve, trails) = (sieve_for(findings(board, own_pours)), rival_trails(board, reader))
  prove every drains: Network {
    fits(drains, sieve, trails) == is_possible(drains, board, reader, own_pours)
  }

  example = atlas.networks.first_where(network => fits(network, sieve, trails))
    else panic("the real drains fit")

  // Trails are slow to try, so a network that would cast doubt on no link isn't tried.
  var links = example.links()
  for done, network in atlas.networks {
    invariant every link: Link {
      links.has(link)
        == (link.is_in(example) and every earlier in atlas.networks[..done] {
          if fits(earlier, sieve, trails) { link.is_in(earlier) }
        })
    }

    if not links.all(link => link.is_in(network)) and fits(network, sieve, trails) {
      links.retain(link => link.is_in(network))
    }
  }

  links
}

fn fits(network: Network, sieve: Sieve, trails: [Trail]) -> Bool {
  sieve.passes(network) and trails.all(trail => trail.fits(network))
}
