// Draws the settings for both kinds of random test.

import random
import runqueues { Settings }

// Draws each setting from its least value up to the one in `largest`. A test chooses that to suit
// how many tasks it has and how long they run and sleep, so that every rule comes up.
pub fn random_settings(edit rng: random.Rng, largest: Settings) -> Settings {
  Settings {
    base_slice: 1 + rng.below(largest.base_slice),
    ticks_per_bonus: 1 + rng.below(largest.ticks_per_bonus),
    starvation_limit: rng.below(largest.starvation_limit + 1),
    tasks_per_limit: 1 + rng.below(largest.tasks_per_limit),
  }
}
