import random

fn ties(format: Format, values: [Int]) -> (Int, Int) {
  found = Census.of(values.map(value => Entry(value, 0, 0))).by_format[Int(format)]
  (found.count, found.sets)
}

test ties {
  :float16, [2048, 2049, 2050, 2051, 2052, 2053] => (3, 2)
  :float16, [-2053, -2052, -2051, -2050, 2049]   => (2, 1)
  :float16, [4094, 4095, 4096, 4098, 4099]       => (2, 1)
  :float16, [65_504, 65_519, 65_520, 65_521]     => (1, 1)
  :float32, [2048, 2049]                         => (0, 0)
}

test "runs can be joined anywhere, even inside a repeat" (seed: u64) {
  var rng = random.new(seed), key = i128(32) << [11, 13, 24, 26, 54, 70][rng.below(6)]
  cells = List.filled_by(1 + rng.below(150), line => {
    key += [0, 1, 32, 32, 96][rng.below(5)]
    Entry { key, line }
  })

  runs = cells.chunks(1 + rng.below(5)).map(chunk => some(census_without_repeats(chunk)))
  expect join_all(runs) == census_without_repeats(cells)
}

fn census_without_repeats(take run: List<Entry>) -> Census {
  run.dedup_by(entry => entry.key)
  Census.of(run)
}
