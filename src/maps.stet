// Draws the town in plain text.
import ./game { Board }
import ./network { Network }
import ./street { Street, grid_width }

const cell_width = 12

// One line of the map, with a cell for each street in the row.
fn line(row: Int, cell: fn(Street) -> Text) -> Text {
  streets = Street.all[row * grid_width..(row + 1) * grid_width]
  "  {streets.map(street => cell(street).pad_end(cell_width)).join("")}".trim_end()
}

// The streets, and under each what was last seen in its manhole today.
pub fn streets(board: Board) -> Text {
  var lines = List<Text>()
  for row in 0..grid_width {
    lines.push(line(row, street => "{street.title}{if board.busy.has(street) { "*" } else { "" }}"))
    lines.push(line(row, street => seen_today(board, street)))
  }

  lines.push("* is a busy street. [RB] means that red and blue were seen there today.")
  lines.join("\n")
}

fn seen_today(board: Board, street: Street) -> Text {
  opening = board.openings.last_where(each => each.day == board.turns.day and each.street == street)
    else return ""
  if opening.colors.is_empty() { return "[clear]" }
  "[{opening.colors.map(color => color.name.first_bytes(1).upper_ascii()).join("")}]"
}

// The real network, with an arrow for each drain.
pub fn drains(network: Network) -> Text {
  var lines = List<Text>()
  for row in 0..grid_width {
    lines.push(line(row, street => street_and_pipe(network, street)))
    if row == grid_width - 1 { break }
    lines.push(line(row, street => pipe_below(network, street, down: "|", up: "^")))
    lines.push(line(row, street => pipe_below(network, street, down: "v", up: "|")))
  }

  lines.join("\n")
}

// A street's name, and any pipe between it and the street to its right.
fn street_and_pipe(network: Network, street: Street) -> Text {
  right = Street.all.get(Int(street) + 1) else return street.title
  shaft = "-".repeat(cell_width - street.title.size - 3)
  if network.next(street) == right { return "{street.title} {shaft}>" }
  if network.next(right) == street { return "{street.title} <{shaft}" }
  street.title
}

fn pipe_below(network: Network, street: Street, down: Str, up: Str) -> Text {
  below = Street.all[Int(street) + grid_width]
  if network.next(street) == below { return " {down}" }
  if network.next(below) == street { return " {up}" }
  ""
}
