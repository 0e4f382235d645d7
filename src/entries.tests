import random { Rng }

fn listed(store: Store) -> List<Entry> {
  var entries = List<Entry>()
  for block in store.blocks { block.each(entry => entries.push(entry)) }
  entries
}

fn any_key(edit rng: Rng, bits: Int) -> i128 {
  wide = (i128(rng.below(1 << 43)) << 43) + rng.below(1 << 43) - (i128(1) << 85)
  wide >> (86 - if rng.below(20) == 0 { rng.below(87) } else { bits })
}

test "a sorted store has each key once, with its first line" (seed: u64) {
  var rng = random.new(seed), store = Store(), first_lines = Map<Text, Entry>()
  (bits, last_line) = (rng.below(87), 1 << rng.below(55))
  for _ in 0..rng.below(5) {
    var run = List.filled_by(rng.below(2 << rng.below(9)), _ => {
      Entry { key: any_key(edit rng, bits), line: rng.below(last_line) }
    })

    for entry in run {
      edit first = first_lines.get_or_insert("{entry.key}", entry)
      first.line = min(first.line, entry.line)
    }

    store.add(edit run)
  }

  store.sort(part_size: 1 + rng.below(100))
  expect listed(store) == first_lines.values().sorted_by(entry => entry.key)
  expect store.count == first_lines.size
}

test "evenly spaced entries take no room beyond their blocks" {
  var store = Store(), run = List.filled_by(600, at => Entry(7 * at, 0, at))
  store.add(edit run)
  store.move_down(5)
  expect listed(store) == List.filled_by(600, at => Entry(7 * at, 0, at + 5))
  expect store.blocks.all(it => it.low_gaps.width == 0 and it.line_gaps.width == 0)
}
