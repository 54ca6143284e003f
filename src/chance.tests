// A helper for the tests that choose their steps at random.
import random

pub fn pick<T: Copy>(edit rng: random.Rng, items: [T]) -> T {
  rng.choice(items) else panic("no items")
}
