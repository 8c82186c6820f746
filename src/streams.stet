// Shares out a seed's random numbers, so that one use of them doesn't affect another.
import random { Rng }

// A club may keep only a seed, so these numbers mustn't change.
pub table Stream  | number: Int {
  ungraded_puzzle | 0
  border          | 1
  easy_puzzle     | 2
  medium_puzzle   | 3
  hard_puzzle     | 4
}

pub fn Stream.start(self, seed: u64) -> Rng { random.stream(seed, @number) }
