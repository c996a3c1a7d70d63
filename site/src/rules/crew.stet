// The crew's dancers, and the routines that they dance.

pub type DancerId = distinct Int
pub type RoutineId = distinct Int
pub type PartId = distinct Int

pub data Dancer { key id: DancerId, name: Text }
pub data Part { key id: PartId, name: Text }

pub table Stage | label: Str {
  learning      | "Learning"
  cleaning      | "Cleaning"
  ready         | "Ready"
}

// How long a routine runs, in seconds.
pub type Length = Int where 1 <= it < 3600

// `marked` is where the captain put the routine. A lineup can slide it back from there, but never
// changes the mark, so the routine returns as soon as its dancers do.
pub data Routine { key id: RoutineId, name: Text, length: Length, parts: List<Part>, marked: Stage }
  where not parts.is_empty()

pub fn Routine.has_part(self, id: PartId) -> Bool {
  claim result == any part in @parts { part.id == id }

  @parts.any(part => part.id == id)
}

// No two routines share an id or a part, so running one of them does nothing for another.
pub spec fn are_separate(routines: [Routine]) -> Bool {
  routines.all_distinct(it => it.id)
    and every routine in routines { routine.stands_apart(routines) }
}

// Its parts are all different, and no routine with another id has any of them.
pub spec fn Routine.stands_apart(self, routines: [Routine]) -> Bool {
  @parts.all_distinct(it => it.id) and every other in routines {
    other.id == @id or every part in @parts {
      every theirs in other.parts { part.id != theirs.id }
    }
  }
}

// Writes seconds as a clock does, as in "3:05".
pub fn clock_text(seconds: Int) -> Text { "{seconds / 60}:{(seconds % 60).zero_pad(2)}" }

// Reads "3:05", or "3" for three whole minutes.
pub fn parse_length(text: Str) -> Length? {
  (before, after) = text.trim().cut(':')
  seconds_text = after else "00"
  minutes = try before.parse_digits(10)
  seconds = try seconds_text.parse_digits(10)
  if minutes >= 60 or seconds >= 60 or seconds_text.size != 2 { return none }
  Length.of(minutes * 60 + seconds)
}
