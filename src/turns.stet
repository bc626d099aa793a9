// The game's calendar, and whose move it is. Everyone pours at dawn, in any order, and then each
// inspector gets one turn in each working hour.

pub const last_day = 4

pub type Day = Int where 1 <= it <= last_day

// Each inspector has one dye, so its color also identifies them.
pub type Color = red | blue | green | yellow | purple | orange

pub table Hour | clock: Str | is_rush: Bool {
  eight        | "08:00"    | true
  eleven       | "11:00"    | false
  two          | "14:00"    | false
  five         | "17:00"    | true
}

pub type Phase = dawn | working(Hour) | over

pub type Turns {
  pub readonly day: Day = 1,
  pub readonly phase: Phase = :dawn,
  pub readonly playing: List<Color>,  // those who haven't left, in today's order
  pub readonly waiting: List<Color>,  // those who have yet to move in this phase, in the same order
}

pub fn Turns.new(colors: [Color]) -> Turns {
  require not colors.is_empty()

  Turns { playing: copy colors, waiting: copy colors }
}

pub fn Turns.is_due(self, color: Color) -> Bool {
  match @phase {
    :dawn => @waiting.has(color)
    :working(_) => @waiting.first() == color
    :over => false
  }
}

// Those whose move it is.
pub fn Turns.due(self) -> List<Color> { @waiting.filter(color => @is_due(color)) }

pub fn Turns.end_move(edit self, color: Color) {
  @waiting.retain(other => other != color)
  if @waiting.is_empty() { @begin_next_phase() }
}

// The game goes on without this inspector, and ends if they were the last.
pub fn Turns.retire(edit self, color: Color) {
  @playing.retain(other => other != color)
  if @playing.is_empty() { @end_game() } else { @end_move(color) }
}

pub fn Turns.end_game(edit self) {
  @phase = :over
  @waiting.clear()
}

fn Turns.begin_next_phase(edit self) {
  next_hour = match @phase {
    :dawn => Hour.all.first()
    :working(hour) => Hour.all.get(Int(hour) + 1)
    :over => return
  }

  if next_hour is some(hour) {
    @phase = :working(hour)
  } else if @day < last_day {
    @day += 1
    @phase = :dawn
    @playing = @playing[1..] + @playing[..1]  // Moving first is an advantage, so it's passed on.
  } else {
    return @end_game()
  }

  @waiting = @playing
}
