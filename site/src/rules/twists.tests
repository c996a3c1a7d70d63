// Generated variations on the sample crew, which is dated March 1.
import time { Date }
import ../sample
import ./board { Board }
import ./crew { Stage }
import ./fixtures { march }
import ./memory { FreshDays }

pub type Who = Int where 0 <= it < 7
pub type DaysAway = Int where -30 <= it <= 400

pub type Twist =
  | toggle(Who)
  | absent(Who)
  | pin(routine: Who, part: Who, dancer: Who)
  | mark(Who, Stage)
  | move_show(DaysAway?)
  | stay_fresh(FreshDays)

pub type DaysLater = Int where 0 <= it <= 20

fn after_march_1(days: DaysAway) -> Date { march(1).plus_days(days) else panic("no such day") }

pub fn twisted_sample(twists: [Twist]) -> Board {
  var board = sample.crew(march(1))
  ids = board.dancers.map(it => it.id)
  for twist in twists {
    match twist {
      :toggle(who) => board.lineup.set_available(ids[who], not board.lineup.available.has(ids[who]))
      :absent(who) => board.evening.absent.add(ids[who])
      :pin(at, part, who) => {
        routine = copy board.routines[at]
        board.lineup.pin(routine, routine.parts[part % routine.parts.size].id, ids[who])
      }
      :mark(at, stage) => board.mark(board.routines[at].id, stage)
      :move_show(away) => board.show.date = away.map(days => after_march_1(days))
      :stay_fresh(days) => board.show.fresh_days = days
    }
  }

  board
}
