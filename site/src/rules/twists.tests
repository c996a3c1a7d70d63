// Generated variations on the sample crew, which is dated March 1.
import ../sample
import ./board { Board }
import ./crew { Stage }
import ./fixtures { march }

pub type Who = Int where 0 <= it < 7

pub type Twist =
  | toggle(Who)
  | absent(Who)
  | pin(routine: Who, part: Who, dancer: Who)
  | mark(Who, Stage)

pub type DaysLater = Int where 0 <= it <= 20

pub fn twisted_sample(twists: [Twist]) -> Board {
  var board = sample.crew(march(1))
  ids = board.dancers.map(it => it.id)
  for twist in twists {
    match twist {
      :toggle(who) => board.lineup.set_available(ids[who], not board.lineup.available.has(ids[who]))
      :absent(who) => board.evening.absent.add(ids[who])
      :pin(at, part, who) => {
        routine = copy board.routines[at]
        board.lineup.pin(routine, routine.parts[part % routine.parts.size].id, ids[who])
      }
      :mark(at, stage) => board.mark(board.routines[at].id, stage)
    }
  }

  board
}
