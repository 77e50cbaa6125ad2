// Decides the fate of each packet, and when servers crash by chance. A seed repeats these choices.
import random
import ./grid { Positive }

const max_random_downtime = 20

pub type Percent = Int where 0 <= it <= 100

pub data Conditions {
  max_delay: Positive = 1,  // A packet takes from one tick to this many.
  loss: Percent = 0,
  duplication: Percent = 0,
  crashes: Percent = 0,  // The chance that a server crashes, in each tick.
}

pub type Network { conditions: Conditions, rng: random.Rng }

pub fn Network.new(conditions: Conditions, take rng: random.Rng) -> Network {
  Network { conditions, rng }
}

fn Network.happens(edit self, chance: Percent) -> Bool { @rng.below(100) < chance }

// Returns the ticks at which the copies of a packet arrive, which are none if it's lost.
pub fn Network.arrivals(edit self, now: Int) -> List<Int> {
  if @happens(@conditions.loss) { return [] }
  copies = if @happens(@conditions.duplication) { 2 } else { 1 }
  List.filled_by(copies, _ => now + @rng.between(1, @conditions.max_delay))
}

// Returns how many ticks a server is down for, if it crashes now.
pub fn Network.random_crash(edit self) -> Int? {
  if @happens(@conditions.crashes) { @rng.between(1, max_random_downtime) } else { none }
}
