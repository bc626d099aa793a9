import ./help

// Each line of the help begins with one command's form, or lists several commands.
fn listed_commands() -> List<Text> {
  lines = help.commands.lines().filter(line => line[0] is 'a'..='z')
  lines.flat_map(line => line.cut_text("  ").0.split_text(", ").map(form => copy form))
}

const spare_words: List<Str> = ["a", "grove", "5", "expert", "now", "pass", "zoë"]

test "whatever follows a command that the help lists, it's never called unknown" (picks: List<u8>) {
  expect listed_commands().size == 16
  rest = picks.map(pick => spare_words[Int(pick) % spare_words.size]).join(" ")
  for form in listed_commands() {
    (name, arguments) = form.cut(' ')
    line = "{name.upper_ascii()} {rest}"
    if arguments is none and rest != "" {
      expect parse(line) fails :usage(advice) and advice == name
    } else {
      _ = parse(line) catch mistake { expect mistake != :unknown_command }
    }
  }
}
