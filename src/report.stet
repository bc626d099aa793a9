// The final report, which reveals the network, the pours and the evidence for each link.
import ./evidence { Clue, Evidence }
import ./game { Secrets }
import ./maps
import ./odds { Odds }
import ./turns { Color }
import ./words { Names }

pub fn write(names: Names, secrets: Secrets, links: [Evidence]) -> Text {
  // Clues are numbered in the order that they're first cited.
  var cited = List<Clue>()
  for evidence in links {
    for clue in evidence.support.clues() { cited.push_unique(clue) }
  }

  var lines: List<Text> = ["The drains ran like this:\n", maps.drains(secrets.drains.links()), ""]
  for color in names.keys() { lines.push(pours(names, color, secrets)) }
  lines.push("\nThe evidence for each link:")
  for evidence in links { lines.push("  {link(evidence, cited)}") }
  if links.any(evidence => evidence.support is :likely(_, _)) {
    lines.push(
      "A percentage is how many of the networks that fit every opening and claim, listed or not, have that link."
    )
  }

  if not cited.is_empty() { lines.push("\nThe clues:") }
  for at, clue in cited {
    lines.push("{"{at + 1}".pad_start(4)}. {describe(names, clue)}")
  }

  lines.join("\n") + "\n"
}

fn pours(names: Names, color: Color, secrets: Secrets) -> Text {
  places = secrets.pours
    .filter(pour => pour.color == color)
    .map(pour => "at {pour.street.title} on day {pour.day}")
  "{words.inspector(names, color)} poured {if places.is_empty() { "nothing" } else { places.join(", ") }}."
}

fn link(evidence: Evidence, cited: [Clue]) -> Text {
  numbers = evidence.support.clues().map(clue => (cited.find(clue) else panic("it's cited")) + 1)
  citation = "{if numbers.size == 1 { "clue" } else { "clues" }} {numbers.sorted().map(number => "{number}").join(", ")}"
  verdict = match evidence.support {
    :proved(_) => "proved by {citation}"
    :likely(odds, []) => "{percent(odds)} likely, but nothing was traced through it"
    :likely(odds, _) => "{percent(odds)} likely, and crossed by {citation}"
  }

  "{evidence.link.from.title.pad_end(6)} -> {evidence.link.to.title.pad_end(7)}  {verdict}"
}

// This rounds down, so that a link that isn't proved never shows as 100%.
fn percent(odds: Odds) -> Text {
  whole = 100 * odds.in_favor / (odds.in_favor + odds.against)
  if whole == 0 { "under 1%" } else { "{whole}%" }
}

fn describe(names: Names, clue: Clue) -> Text {
  (route, is_true) = (clue.finding.route, clue.finding.is_true)
  match clue.source {
    :dye(pour) => {
      outcome = if is_true { "showed" } else { "didn't show" }
      "Day {pour.day}: {pour.color.name} dye from {route.from.title} {outcome} at {route.through.title}."
    }
    :claim(settlement) => {
      who = words.inspector(names, settlement.by)
      "Day {settlement.day}: {who} was {if is_true { "right" } else { "wrong" }} that {words.route(route)}."
    }
  }
}
