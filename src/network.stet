// Decides the fate of each packet. The same seed always gives the same fates.
import random
import ./grid { Positive }

pub type Percent = Int where 0 <= it <= 100

pub data Conditions {
  max_delay: Positive = 1,  // A packet takes from one tick to this many.
  loss: Percent = 0,
  duplication: Percent = 0,
}

pub type Network { conditions: Conditions, rng: random.Rng }

pub fn Network.new(conditions: Conditions, take rng: random.Rng) -> Network {
  Network { conditions, rng }
}

fn Network.happens(edit self, chance: Percent) -> Bool { @rng.below(100) < chance }

// Returns the ticks at which the copies of a packet arrive, which are none if it's lost.
pub fn Network.arrivals(edit self, now: Int) -> List<Int> {
  if @happens(@conditions.loss) { return [] }
  copies = if @happens(@conditions.duplication) { 2 } else { 1 }
  List.filled_by(copies, _ => now + @rng.between(1, @conditions.max_delay))
}
