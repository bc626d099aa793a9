// A town is a group of players who play together. Its methods decide who is told what, and leave
// the sending to the hall.
import ./command { Name }

pub const max_members = 6

pub type ClientId = distinct Int

// Lines for one client, without the last newline.
pub data Letter { to: ClientId, text: Text }

// Why a command wasn't carried out, in words for the player who gave it.
pub data Refused { reason: Text }

data Member { client: ClientId, name: Name }

pub type Town { members: List<Member> = [] }

pub fn Town.new() -> Town { Town {} }

pub fn Town.is_empty(self) -> Bool { @members.is_empty() }

fn Town.to_everyone(self, text: Str) -> List<Letter> {
  @members.map(member => Letter { to: member.client, text })
}

pub fn Town.join(edit self, client: ClientId, name: Name) -> List<Letter> fails Refused {
  if @members.size >= max_members { fail Refused { reason: "That town is full." } }
  if @members.any(member => member.name == name) { fail Refused { reason: "That name is taken." } }

  @members.push(Member { client, name })
  @to_everyone("{name} joins. In town: {@members.map(member => member.name).join(", ")}.")
}

pub fn Town.leave(edit self, client: ClientId) -> List<Letter> {
  at = @members.find_where(member => member.client == client) else panic("only a member leaves")
  letters = @to_everyone("{@members[at].name} leaves town.")
  @members.remove(at)
  letters
}
