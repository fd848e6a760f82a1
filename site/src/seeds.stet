// Only its seed keeps a new wall from being one that she has seen.
pub fn new_seed() -> Int { Random.below(1_000_000_000) }
