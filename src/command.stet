// Reads the lines that players type.

pub const max_name_size = 16

// The name of a player or a town. Everyone sees it, so it can't hold anything that could pass for
// a message or steer a terminal.
pub type Name = Text where is_name(it)

fn is_name(text: Str) -> Bool {
  1 <= text.size <= max_name_size and text.bytes.all(byte => byte is 'a'..='z' | '0'..='9')
}

pub type Command = join(town: Name, player: Name) | leave | quit

pub type Mistake = unknown_command | bad_name

// Returns none for a blank line.
pub fn parse(line: Str) -> Command? fails Mistake {
  lowered = line.lower_ascii()
  match lowered.words().list() {
    [] => none
    ["join", town, player] => :join(parse_name(town), parse_name(player))
    ["leave"] => :leave
    ["quit"] => :quit
    else => fail Mistake.unknown_command
  }
}

fn parse_name(word: Str) -> Name fails Mistake { Name.of(word) else fail Mistake.bad_name }

pub fn Mistake.advice(self) -> Text {
  match self {
    :unknown_command => "I don't know that command."
    :bad_name => "A name is 1 to {max_name_size} letters or digits."
  }
}

test "case and spacing don't matter" {
  expect parse("  JOIN Soke\tAnn ") == :join("soke", "ann")
  expect parse("  ") is none
}

test "a name is short and plain" {
  expect parse("join soke {"a".repeat(16)}") succeeds
  expect parse("join soke {each("a".repeat(17), "a:", "\u{1b}c", "zoë")}") fails :bad_name
}
