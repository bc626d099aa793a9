// What players are told about a game. It's all made from the public board, and never from a Game.
import ./command { Name }
import ./game { Board, Opening, Pour, Refusal, Settlement, daily_budget, rush_fee }
import ./maps
import ./network { Link }
import ./odds { Odds, Route, max_stake }
import ./street { street_count }
import ./turns { Color, last_day }

pub type Names = Map<Color, Name>

pub fn inspector(names: Names, color: Color) -> Text {
  "{names.get(color) else panic("every inspector has a name")} ({color.name})"
}

fn inspectors(names: Names, colors: [Color]) -> Text {
  colors.map(color => inspector(names, color)).join(", ")
}

fn coins(count: Int) -> Text { count.with_noun("coin", "coins") }

pub fn route(route: Route) -> Text { "{route.from.title} drains through {route.through.title}" }

pub fn game_begins(board: Board, names: Names) -> Text {
  "The survey begins, with {inspectors(names, board.turns.playing)}.\n\n{maps.streets(board)}"
}

pub fn phase_begins(board: Board, names: Names) -> Text {
  day = "Day {board.turns.day} of {last_day}"
  match board.turns.phase {
    :dawn => "\n== {day}, dawn. The drains run clear, and everyone is paid {coins(daily_budget)}.\n"
      + purses(board, names)
    :working(hour) if hour.is_rush =>
      "\n== {day}, {hour.clock}. Rush hour! A busy street costs {coins(rush_fee)} to open."
    :working(hour) => "\n== {day}, {hour.clock}."
    :over => "\n== The survey is over."
  }
}

pub fn purses(board: Board, names: Names) -> Text {
  ranked = names.keys().sorted_by(color => -board.purse(color))
  shown = ranked.map(color => {
    has_left = not board.turns.playing.has(color)
    "{inspector(names, color)} {board.purse(color)}{if has_left { " and out" } else { "" }}"
  })

  "Coins: {shown.join(", ")}."
}

// `reader` is none for someone who joined during the game.
pub fn prompt(board: Board, names: Names, reader: Color?) -> Text {
  if reader is some(color) and board.turns.is_due(color) {
    if board.turns.phase == :dawn {
      return "> Choose a drain for your {color.name} dye: pour STREET"
    }

    purse = coins(board.purse(color))
    return "> Your turn, with {purse}: open STREET, claim FROM THROUGH STAKE, or pass"
  }

  "Waiting for {inspectors(names, board.turns.due())}."
}

pub fn opening(names: Names, opening: Opening) -> Text {
  seen = if opening.colors.is_empty() {
    "clear water"
  } else {
    opening.colors.map(color => color.name.upper_ascii()).join(" + ")
  }

  "{inspector(names, opening.by)} pays {opening.fee} to open {opening.street.title}: {seen}."
}

pub fn settlement(names: Names, settlement: Settlement) -> Text {
  verdict = if not settlement.finding.is_true {
    "WRONG, and loses {coins(settlement.stake)}"
  } else if settlement.odds.against == 0 {
    "RIGHT, but that already followed, so it earns nothing"
  } else {
    "RIGHT, and wins {coins(settlement.gain())}"
  }

  who = inspector(names, settlement.by)
  "{who} stakes {settlement.stake} that {route(settlement.finding.route)}: {verdict}."
}

pub fn quote(asked: Route, odds: Odds) -> Text {
  subject = "That {route(asked)}"
  if odds.against == 0 {
    return "{subject} already follows, so it would earn nothing."
  }

  if odds.in_favor == 0 { return "{subject} is ruled out, so it would lose." }

  total = odds.in_favor + odds.against
  warning = if odds.least_winning_stake() is some(least) and least > 1 {
    " A stake under {least} would win nothing."
  } else {
    ""
  }

  "{subject} is true in {odds.in_favor.with_commas()} of the {total.with_commas()} networks that fit"
    + " the claims so far. A stake of {max_stake} would win {odds.prize(max_stake)}.{warning}"
}

// Every street but the Outfall has a link to be found.
pub fn sketch(proved: [Link]) -> Text {
  "{maps.drains(proved)}\nProved so far: {proved.size} of {street_count - 1} links."
}

// `own_pours` are the reader's, and the only part of this that isn't public.
pub fn notebook(board: Board, names: Names, own_pours: [Pour]) -> Text {
  var lines = List<Text>()
  for day in 1..=board.turns.day {
    lines.push("Day {day}")
    for pour in own_pours.filter(each => each.day == day) {
      lines.push("  You poured {pour.color.name} at {pour.street.title}.")
    }

    for each in board.openings.filter(each => each.day == day) {
      lines.push("  {opening(names, each)}")
    }

    for each in board.settlements.filter(each => each.day == day) {
      lines.push("  {settlement(names, each)}")
    }
  }

  lines.join("\n")
}

pub fn refusal(refusal: Refusal) -> Text {
  match refusal {
    :not_your_move => "It isn't your move."
    :pour_first => "It's dawn, so first pour your dye: pour STREET"
    :not_dawn => "Dye is only poured at dawn."
    :too_poor(cost) => "That takes {coins(cost)}, which is more than you have."
  }
}

pub fn results(board: Board, names: Names) -> Text {
  outcome = match board.winners() {
    [] => "Nobody stayed to the end."
    [winner] => "{inspector(names, winner)} wins!"
    else => "It's a tie: {inspectors(names, board.winners())}."
  }

  "{purses(board, names)}\n{outcome} Type start to survey a new town."
}
