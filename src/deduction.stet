// What can be worked out during a game from one seat, which has the public board and its own pours.
import ./atlas { Atlas }
import ./game { Board, Pour, Secrets, accounts_for }
import ./network { Link, Network, Sieve, Trail }
import ./odds { Finding, Route, agrees, sieve_for }
import ./turns { Color }

// What the settled claims and the seat's own dye have shown.
pub fn findings(board: Board, own_pours: [Pour]) -> List<Finding> {
  claim every drains: Network {
    if accounts_for(Secrets { drains, pours: own_pours }, board) { agrees(drains, result) }
  }

  claim every drains: Network {
    if agrees(drains, result) { agrees(drains, board.findings()) }
  }

  board.findings() + own_pours.flat_map(pour => {
    board.openings.filter(opening => opening.day == pour.day).map(opening => Finding {
      route: Route { from: pour.street, through: opening.street },
      is_true: opening.colors.has(pour.color),
    })
  })
}

// Each day's trail of each color but the reader's. A color that never showed tells nothing, since
// it could have gone straight into the Outfall, or not been poured at all.
pub fn rival_trails(board: Board, reader: Color?) -> List<Trail> {
  var trails = List<Trail>()
  for openings in board.openings.chunks_by(opening => opening.day) {
    for rival in Color.all {
      if rival == reader or not openings.any(each => each.colors.has(rival)) { continue }

      var trail = Trail()
      for opening in openings { trail.add(opening.street, opening.colors.has(rival)) }
      trails.push(trail)
    }
  }

  trails
}

// The links that are in every network that fits what the reader has seen. The final report may
// prove more, but only by its knowing where rivals poured. `reader` is none for someone who is
// watching.
pub fn proved_links(atlas: Atlas, board: Board, reader: Color?, own_pours: [Pour]) -> List<Link> {
  (sieve, trails) = (sieve_for(findings(board, own_pours)), rival_trails(board, reader))
  example = atlas.networks.first_where(network => fits(network, sieve, trails))
    else panic("the real drains fit")

  // Trails are slow to try, so a network that would cast doubt on no link isn't tried.
  var links = example.links()
  for network in atlas.networks {
    if not links.all(link => link.is_in(network)) and fits(network, sieve, trails) {
      links.retain(link => link.is_in(network))
    }
  }

  links
}

fn fits(network: Network, sieve: Sieve, trails: [Trail]) -> Bool {
  sieve.passes(network) and trails.all(trail => trail.fits(network))
}
