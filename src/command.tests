import ./help

// Each line of the help begins with one command's form, or lists several commands.
fn listed_commands() -> List<Text> {
  lines = help.commands.lines().filter(line => line[0] is 'a'..='z')
  lines.flat_map(line => line.cut_text("  ").0.split_text(", ").map(form => copy form))
}

const spare_words: List<Str> = ["a", "grove", "5", "expert", "now", "pass", "zoë"]

test "case and spacing don't matter" {
  expect parse("  JOIN Soke\tAnn ") == :join("soke", "ann")
  expect parse("  ") is none
}

test "a name is short and plain" {
  expect parse("join soke {"a".repeat(16)}") succeeds
  expect parse("join soke {each("a".repeat(17), "a:", "\u{1b}c", "zoë")}") fails :bad_name
}

test "a computer is a novice unless it's hired as an expert" {
  expect parse(each("hire zed", "hire zed novice")) == :in_town(:hire("zed", :novice))
  expect parse("hire Zed EXPERT") == :in_town(:hire("zed", :expert))
  expect parse("hire expert") == :in_town(:hire("expert", :novice))
}

test "a street goes by its name or its initial" {
  street = each(Street.all)
  word = each(street.title, street.title.first_bytes(1))
  expect parse("open {word}") == :in_town(:move(:open(street)))
  expect parse("open {word}x") fails :bad_street
}

test "a stake is from 1 to 10" {
  route = Route { from: :abbey, through: :grove }
  expect parse("claim a g 10") == :in_town(:move(:stake(route, 10)))
  expect parse("claim a g {each("0", "-3", "11", "99999999999999999999", "x")}") fails :bad_stake
  expect parse("claim a g") fails :usage(_)
}

test "whatever follows a command that the help lists, it's never called unknown" (picks: List<u8>) {
  expect listed_commands().size == 16
  rest = picks.map(pick => spare_words[Int(pick) % spare_words.size]).join(" ")
  for form in listed_commands() {
    (name, arguments) = form.cut(' ')
    line = "{name.upper_ascii()} {rest}"
    if arguments is none and rest != "" {
      expect parse(line) fails :usage(advice) and advice == name
    } else {
      _ = parse(line) catch mistake { expect mistake != :unknown_command }
    }
  }
}
