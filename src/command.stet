// Reads the lines that players type.
import ./odds { Route, Stake, max_stake }
import ./street { Street }

pub const max_name_size = 16

// The name of a player or a town. Everyone sees it, so it can't hold anything that could pass for
// a message or steer a terminal.
pub type Name = Text where is_name(it)

fn is_name(text: Str) -> Bool {
  1 <= text.size <= max_name_size and text.bytes.all(byte => byte is 'a'..='z' | '0'..='9')
}

pub type Command = join(town: Name, player: Name) | leave | quit | help | rules | in_town(Order)

// A command that only makes sense in a town.
pub type Order = start | hire(Name, Skill) | fire(Name) | move(Move) | ask(Question)

pub type Question = map | drains | notes | odds(Route)

pub type Move = pour(Street) | open(Street) | stake(Route, Stake) | pass

// How well a computer inspector plays.
pub type Skill = novice | expert

pub type Mistake = unknown_command | usage(Text) | bad_name | bad_street | bad_stake

// Returns none for a blank line.
pub fn parse(line: Str) -> Command? fails Mistake {
  lowered = line.lower_ascii()
  words = lowered.words().list()
  match words {
    [] => none
    ["join", town, player] => :join(parse_name(town), parse_name(player))
    ["leave"] => :leave
    ["quit"] => :quit
    ["help"] => :help
    ["rules"] => :rules
    ["map"] => :in_town(:ask(:map))
    ["drains"] => :in_town(:ask(:drains))
    ["notes"] => :in_town(:ask(:notes))
    ["odds", from, through] => :in_town(:ask(:odds(parse_route(from, through))))
    ["start"] => :in_town(:start)
    ["hire", name] => :in_town(:hire(parse_name(name), :novice))
    ["hire", name, "novice"] => :in_town(:hire(parse_name(name), :novice))
    ["hire", name, "expert"] => :in_town(:hire(parse_name(name), :expert))
    ["fire", name] => :in_town(:fire(parse_name(name)))
    ["pour", street] => :in_town(:move(:pour(parse_street(street))))
    ["open", street] => :in_town(:move(:open(parse_street(street))))
    ["claim", from, through, stake] =>
      :in_town(:move(:stake(parse_route(from, through), parse_stake(stake))))
    ["pass"] => :in_town(:move(:pass))
    ["join", ..] => fail Mistake.usage("join TOWN YOURNAME")
    ["hire", ..] => fail Mistake.usage("hire NAME novice, or hire NAME expert")
    ["fire", ..] => fail Mistake.usage("fire NAME")
    ["pour", ..] => fail Mistake.usage("pour STREET")
    ["open", ..] => fail Mistake.usage("open STREET")
    ["claim", ..] => fail Mistake.usage("claim FROM THROUGH STAKE")
    ["odds", ..] => fail Mistake.usage("odds FROM THROUGH")
    ["start" | "pass" | "map" | "drains" | "notes" | "rules" | "help" | "leave" | "quit", ..] =>
      fail Mistake.usage(words[0])
    else => fail Mistake.unknown_command
  }
}

fn parse_name(word: Str) -> Name fails Mistake { Name.of(word) else fail Mistake.bad_name }

fn parse_street(word: Str) -> Street fails Mistake {
  Street.all.first_where(street => word == street.name or word == street.name.first_bytes(1))
    else fail Mistake.bad_street
}

fn parse_route(from: Str, through: Str) -> Route fails Mistake {
  Route { from: parse_street(from), through: parse_street(through) }
}

fn parse_stake(word: Str) -> Stake fails Mistake {
  coins = word.to_int() else fail Mistake.bad_stake
  Stake.of(coins) else fail Mistake.bad_stake
}

pub fn Mistake.advice(self) -> Text {
  match self {
    :unknown_command => "I don't know that command. Type help for a list."
    :bad_name => "A name is 1 to {max_name_size} letters or digits."
    :usage(form) => "Type: {form}"
    :bad_street => "There's no such street. Give its name or its first letter, from A to P."
    :bad_stake => "A stake is 1 to {max_stake} coins."
  }
}
