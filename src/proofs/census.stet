// Shows that joining two runs' censuses gives the census of both. That holds whichever keys are
// tied, so it doesn't depend on how a format rounds.
part of census

// These go through a run's neighbors one pair at a time.
spec fn ends_in_tie(run: [Entry], is_tied: fn(i128, i128) -> Bool) -> Bool {
  run.size >= 2 and is_tied(run[run.size - 2].key, run[run.size - 1].key)
}

spec fn tie_count(run: [Entry], is_tied: fn(i128, i128) -> Bool) -> Int {
  if run.size < 2 { return 0 }
  tie_count(run[..run.size - 1], is_tied) + Int(ends_in_tie(run, is_tied))
}

spec fn set_count(run: [Entry], is_tied: fn(i128, i128) -> Bool) -> Int {
  if run.size < 2 { return 0 }
  before = run[..run.size - 1]
  set_count(before, is_tied) + Int(ends_in_tie(run, is_tied) and not ends_in_tie(before, is_tied))
}

spec fn first_tie(run: [Entry], is_tied: fn(i128, i128) -> Bool) -> (Entry, Entry)? {
  if run.size < 2 { return none }
  if first_tie(run[..run.size - 1], is_tied) is some(pair) { return pair }
  if ends_in_tie(run, is_tied) { (run[run.size - 2], run[run.size - 1]) } else { none }
}

spec fn starts_with_tie(run: [Entry], is_tied: fn(i128, i128) -> Bool) -> Bool {
  run.size >= 2 and is_tied(run[0].key, run[1].key)
}

spec fn Ties.are_in(self, run: [Entry], is_tied: fn(i128, i128) -> Bool) -> Bool {
  @count == tie_count(run, is_tied)
    and @sets == set_count(run, is_tied)
    and @at_start == starts_with_tie(run, is_tied)
    and @at_end == ends_in_tie(run, is_tied)
    and @lowest == first_tie(run, is_tied)
}

spec fn repeats_a_value(run: [Entry]) -> Bool {
  if run.size < 2 { return false }
  repeats_a_value(run[..run.size - 1]) or run[run.size - 2].key >> 5 == run[run.size - 1].key >> 5
}

spec fn Census.is_of(self, run: [Entry], format: Format, is_tied: fn(i128, i128) -> Bool) -> Bool {
  @count == run.size
    and run.first() == @first
    and run.last() == @last
    and @has_equal_values == repeats_a_value(run)
    and @by_format[Int(format)].are_in(run, is_tied)
}

// An identifier that ends one run and begins the next is counted once, with its earlier line.
pub proof fn censuses_join(
  earlier: Census,
  later: Census,
  below: [Entry],
  above: [Entry],
  format: Format,
  is_tied: fn(i128, i128) -> Bool,
) {
  require earlier.is_of(below, format, is_tied), later.is_of(above, format, is_tied)

  require earlier.last.key <= later.first.key

  spec seam = [earlier.last, later.first]
  claim if earlier.followed_by(later) returns whole {
    if earlier.last.key == later.first.key {
      whole.is_of(below + above[1..], format, is_tied)
    } else if Census.of(seam) returns between {
      not between.is_of(seam, format, is_tied) or whole.is_of(below + above, format, is_tied)
    }
  }

  if earlier.last.key == later.first.key {
    runs_join(earlier, later, below, above, format, is_tied)
  } else if Census.of(seam) returns between
      and between.is_of(seam, format, is_tied)
      and earlier.joined(between) returns bridged {
    runs_join(bridged, later, below + seam[1..], above, format, is_tied)
  }
}

proof fn runs_join(
  earlier: Census,
  later: Census,
  below: [Entry],
  above: [Entry],
  format: Format,
  is_tied: fn(i128, i128) -> Bool,
) {
  require earlier.is_of(below, format, is_tied),
    later.is_of(above, format, is_tied),
    earlier.last.key == later.first.key
  claim if earlier.joined(later) returns whole { whole.is_of(below + above[1..], format, is_tied) }

  if above.size == 1 {} else { counts_add_up(below, above, is_tied) }
}

proof fn counts_add_up(below: [Entry], above: [Entry], is_tied: fn(i128, i128) -> Bool) {
  require below.size >= 1, above.size >= 2, below[below.size - 1].key == above[0].key

  spec both = below + above[1..]
  spec is_bridged = ends_in_tie(below, is_tied) and starts_with_tie(above, is_tied)
  claim tie_count(both, is_tied) == tie_count(below, is_tied) + tie_count(above, is_tied)
  claim set_count(both, is_tied)
    == set_count(below, is_tied) + set_count(above, is_tied) - Int(is_bridged)
  claim ends_in_tie(both, is_tied) == ends_in_tie(above, is_tied)
  claim repeats_a_value(both) == (repeats_a_value(below) or repeats_a_value(above))
  claim not starts_with_tie(above, is_tied) or first_tie(above, is_tied) == (above[0], above[1])
  claim first_tie(both, is_tied)
    == (first_tie(below, is_tied)
      else if starts_with_tie(above, is_tied) {
        some((below[below.size - 1], above[1]))
      } else {
        first_tie(above, is_tied)
      })

  before = above[..above.size - 1]
  if above.size > 2 { counts_add_up(below, before, is_tied) }
}
