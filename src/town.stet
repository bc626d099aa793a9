// A town is a group of players who play together. Its methods decide who is told what, and leave
// the sending to the hall. This file has its members and where they stand, and hands each order to
// one of the parts in town/.
part town/membership, town/starting, town/playing, town/letters
part proofs/secrets/town, proofs/secrets/town_lemmas, proofs/computers/town, proofs/gossip/town

import ./atlas { Atlas }
import ./command { Move, Name, Order, Question, Skill }
import ./computer { Situation }
import ./evidence
import ./game { Game }
import ./survey { Computers, Notice, Survey }
import ./turns { Color }
import ./words { Names }

pub const max_members = 6

pub type ClientId = distinct Int

// Why a command wasn't carried out, in words for the player who gave it.
pub data Refused { reason: Text }

const no_game = Refused { reason: "There's no game yet. Type start." }
const already_playing = Refused { reason: "A game is already being played." }

// A computer has no connection, and is sent no letters.
type Occupant = person(ClientId) | computer(Skill)

// A member gets a color when a game starts, and keeps it until they leave or that game ends.
data Member {
  occupant: Occupant,
  name: Name,
  color: Color? = none,
  excused_until: MonotonicTime? = none,  // the end of the last game that excused their silence
}

fn Member.client(self) -> ClientId? {
  if @occupant is :person(client) { client } else { none }
}

fn Member.is_person(self) -> Bool { @occupant is :person(_) }

// Where a member stands. To have a seat is to be still playing. Anyone else in town during a game
// is a watcher: one who was put out still has their color and its pours, and a latecomer has none.
type Standing = between_games | seated(Color) | put_out | latecomer

// Whether silence can't close a member who stands like this.
table excuses_silence(standing: Standing) -> Bool {
  :seated(_) or :latecomer   => true
  :put_out or :between_games => false
}

pub type Town { members: List<Member> = [], survey: Survey? = none }
  // No connection is in a town twice.
  claim every at, member in @members {
    every earlier in @members[..at] {
      not member.is_person() or earlier.occupant != member.occupant
    }
  }
  // Computers never keep a town alive.
  claim @members.is_empty() or @members.any(member => member.is_person())
  // Only a departure or a timeout costs anyone their seat in a game that goes on.
  claim every method except [leave, hurry, begin] {
    every member in old @members { keeps_seat(old self, self, member) }
  }
  // Whoever stays keeps their color, and so their pours, to the game's end. A newcomer has none.
  claim every method except [begin] {
    if old @survey is not none and @survey is not none {
      every member in @members {
        (old @members).has(member)
          or (member.color is none
            and every was in old @members { was.occupant != member.occupant })
      }
    }
  }

// Whether a member who was playing still is, in the same color, unless the game has ended.
spec fn keeps_seat(before: Town, after: Town, member: Member) -> Bool {
  if member.color is some(color)
      and before.survey is some(was)
      and survey.has_seat(was, color)
      and after.survey is some(current) {
    after.members.has(member) and survey.has_seat(current, color)
  }
}

pub fn Town.new() -> Town { Town {} }

pub fn Town.is_empty(self) -> Bool { @members.is_empty() }

// Where a member stands, given the color that they have.
fn Town.standing(self, color: Color?) -> Standing {
  current = @survey else return :between_games
  own = color else return :latecomer
  if current.still_playing().has(own) { :seated(own) } else { :put_out }
}

// When a member's silence counts from, or none while it's excused.
pub fn Town.silent_since(self, client: ClientId, last_line_at: MonotonicTime) -> MonotonicTime? {
  member = @members[position_of(@members, client)]
  if excuses_silence(@standing(member.color)) { return none }
  max(last_line_at, member.excused_until else last_line_at)
}

fn position_of(members: [Member], client: ClientId) -> Int {
  members.find_where(member => member.client() == client) else panic("the hall knows who is here")
}

pub fn Town.carry_out(
  edit self,
  atlas: Atlas,
  client: ClientId,
  order: Order,
  now: MonotonicTime,
) -> List<Letter> fails Refused {
  // During a game, these change nothing and give nothing away.
  claim if order is :start | :hire(_, _) | :fire(_) and old @survey is not none {
    identical(self, old self) and fails refused and refused == already_playing
  }

  // A question changes nothing, not even the clock, and only the asker is answered.
  claim if order is :ask(_) {
    identical(self, old self) and if succeeds { result.size == 1 and result[0].to == client }
  }

  // No news of a game is gossip, and nor is the answer to a client's own order.
  claim if succeeds {
    if order is :hire(_, _) | :fire(_) {
      is_gossip_to_others(result, client)
    } else {
      has_no_gossip(result)
    }
  }

  // Nobody moves for anyone else.
  claim before Survey.play(_, _, mover, move, _) {
    order == :move(move)
      and any member in old @members { member.client() == client and member.color == mover }
  }

  // A question is answered for the asker's own color.
  claim before Survey.answer(_, _, reader, _) {
    any member in old @members { member.client() == client and member.color == reader }
  }

  color = @members[position_of(@members, client)].color
  match order {
    :start => @start(atlas, now)
    :hire(name, skill) => @hire(client, name, skill)
    :fire(name) => @fire(client, name)
    :move(move) => @play(atlas, color, move, now)
    :ask(question) => [Letter { to: client, text: @current().answer(atlas, color, question) }]
  }
}

fn Town.current(self) -> read Survey fails Refused { @survey else fail no_game }
