// Makes lists for the tests and the scripts.

import random

pub fn positions(count: Size) -> List<Size> { List.filled_by(count, index => index) }

pub fn shuffled<T: Copy>(records: [T], seed: Int) -> List<T> {
  var rng = random.new(seed), result = copy records
  rng.shuffle(edit result)
  result
}
