// Draws the town in plain text.
import ./game { Board }
import ./network { Link }
import ./street { Street, grid_width }

const cell_width = 12

// One line of the map, with a cell for each street in the row.
fn line(row: Int, cell: fn(Street) -> Text) -> Text {
  streets = Street.all[row * grid_width..(row + 1) * grid_width]
  "  {streets.map(street => cell(street).pad_end(cell_width)).join("")}".trim_end()
}

// The streets, and under each what was last seen in its manhole today.
pub fn streets(board: Board) -> Text {
  var lines = List<Text>()
  for row in 0..grid_width {
    lines.push(line(row, street => "{street.title}{if board.busy.has(street) { "*" } else { "" }}"))
    lines.push(line(row, street => seen_today(board, street)))
  }

  lines.push("* is a busy street. [RB] means that red and blue were seen there today.")
  lines.join("\n")
}

fn seen_today(board: Board, street: Street) -> Text {
  opening = board.openings.last_where(each => each.day == board.turns.day and each.street == street)
    else return ""
  if opening.colors.is_empty() { return "[clear]" }
  "[{opening.colors.map(color => color.name.first_bytes(1).upper_ascii()).join("")}]"
}

// The streets, with an arrow for each of these links.
pub fn drains(links: [Link]) -> Text {
  var lines = List<Text>()
  for row in 0..grid_width {
    lines.push(line(row, street => street_and_pipe(links, street)))
    if row == grid_width - 1 { break }
    lines.push(line(row, street => pipe_below(links, street, down: "|", up: "^")))
    lines.push(line(row, street => pipe_below(links, street, down: "v", up: "|")))
  }

  lines.join("\n")
}

// A street's name, and any pipe between it and the street to its right.
fn street_and_pipe(links: [Link], street: Street) -> Text {
  right = Street.all.get(Int(street) + 1) else return street.title
  shaft = "-".repeat(cell_width - street.title.size - 3)
  if links.has(Link { from: street, to: right }) { return "{street.title} {shaft}>" }
  if links.has(Link { from: right, to: street }) { return "{street.title} <{shaft}" }
  street.title
}

fn pipe_below(links: [Link], street: Street, down: Str, up: Str) -> Text {
  below = Street.all[Int(street) + grid_width]
  if links.has(Link { from: street, to: below }) { return " {down}" }
  if links.has(Link { from: below, to: street }) { return " {up}" }
  ""
}
