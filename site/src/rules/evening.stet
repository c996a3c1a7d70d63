// How long the crew has the hall for, and who can't come.
import ./crew { DancerId }

pub type Minutes = Int where 15 <= it <= 240

pub data Evening { minutes: Minutes = 90, absent: Set<DancerId> = Set() }

pub fn Evening.set_coming(edit self, dancer: DancerId, is_coming: Bool) {
  if is_coming { @absent.swap_remove(dancer) } else { @absent.add(dancer) }
}
