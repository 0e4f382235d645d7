// Counts what each float format merges in a sorted run of whole identifiers. The counts of two runs
// can be joined, so no more than a block of them has to be at hand.
import ./entries { Entry, bit_width }
import ./floats { Format }

// A tie is two neighbors that become equal, and a set is an unbroken row of ties.
pub data Ties {
  count: Int = 0,
  sets: Int = 0,
  at_start: Bool = false,  // Whether the first two identifiers are tied.
  at_end: Bool = false,
  lowest: (Entry, Entry)? = none,
}

pub data Census {
  count: Int,
  first: Entry,
  last: Entry,
  has_equal_values: Bool,  // Whether any two differ only in their leading zeros.
  by_format: [Ties; 3],
}

// The keys have to rise.
pub fn Census.of(run: [Entry]) -> Census {
  require not run.is_empty()

  Census {
    count: run.size,
    first: run[0],
    last: run[run.size - 1],
    has_equal_values: any at in 1..run.size { run[at - 1].value() == run[at].value() },
    by_format: [ties_in(run, :float16), ties_in(run, :float32), ties_in(run, :float64)],
  }
}

inline fn ties_in(run: [Entry], format: Format) -> Ties {
  var marks = List<u64>.filled(run.size.ceil_div(64), 0), previous = held(run[0].value(), format)
  for at in 0..run.size - 1 {
    next = held(run[at + 1].value(), format)
    marks[at / 64] |= u64((next == previous) & is_finite(next, format)) << (at % 64)
    previous = next
  }

  Ties.of(marks, run.size, at => run[at])
}

// Bit i of `marks` says whether identifier i is tied with the next, and there are `size` of those.
pub inline fn Ties.of(marks: [u64], size: Int, entry_at: fn(Int) -> Entry) -> Ties {
  word = marks.find_where(it => it != 0) else return Ties {}
  lowest = 64 * word + marks[word].trailing_zeros()
  var count = 0, sets = 0, carry: u64 = 0
  for mask in marks {
    count += mask.count_ones()
    sets += (mask & ~((mask <<% 1) | carry)).count_ones()
    carry = mask >> 63
  }

  at_end = ((marks[(size - 2) / 64] >> ((size - 2) % 64)) & 1) != 0
  Ties {
    count,
    sets,
    at_start: lowest == 0,
    at_end,
    lowest: (entry_at(lowest), entry_at(lowest + 1)),
  }
}

// Rounds to the format's precision, with a tie to even, however large the value is.
inline fn held(value: i128, format: Format) -> i128 {
  dropped = bit_width(value.abs()) - format.precision
  if dropped <= 0 { return value }
  unit = i128(1) << dropped
  (value + (unit >> 1) - 1 + Int((value & unit) != 0)) & -unit
}

inline fn is_finite(value: i128, format: Format) -> Bool {
  bit_width(value.abs()) <= format.max_width
}

// Adds a run that begins with this one's last identifier, or above it.
pub fn Census.append(edit self, later: Census) {
  require @last.key <= later.first.key

  is_repeat = @last.key == later.first.key
  if not is_repeat { @join(Census.of([@last, later.first])) }
  @join(later)
}

// Here the two runs share an identifier, whose line is the one that came first.
fn Census.join(edit self, later: Census) {
  if later.count == 1 { return }
  for at, edit ties in @by_format {
    more = later.by_format[at]
    ties = Ties {
      count: ties.count + more.count,
      sets: ties.sets + more.sets - Int(ties.at_end and more.at_start),
      at_start: if @count == 1 { more.at_start } else { ties.at_start },
      at_end: more.at_end,
      lowest: ties.lowest
        else more.lowest.map(((a, b)) => (if more.at_start { @last } else { a }, b)),
    }
  }

  @count += later.count - 1
  @last = later.last
  @has_equal_values = @has_equal_values or later.has_equal_values
}
