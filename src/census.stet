// Counts what each float format merges in a sorted run of whole identifiers. The counts of two runs
// can be joined, so no more than a block of them has to be at hand.
part proofs/census

import masks
import ./entries { Entry }
import ./floats { Format }

// A tie is two neighbors that become equal, and a set is an unbroken row of ties.
pub data Ties {
  count: Int = 0,
  sets: Int = 0,
  at_start: Bool = false,  // Whether the first two identifiers are tied.
  at_end: Bool = false,
  lowest: (Entry, Entry)? = none,
}

pub data Census {
  count: Int,
  first: Entry,
  last: Entry,
  has_equal_values: Bool,  // Whether any two differ only in their leading zeros.
  by_format: [Ties; 3],
}

// A value's leading bits, laid out like a float's: its sign, then how many bits it has, and then 55
// more after its highest. The last of those is also set if any later one is. Rounding a code is
// like rounding the value, since a carry out of the bits raises the count.
type Code = u64 where it < 7 << 61

const code_bits = 55
const sign_bit: Code = 1 << 63

// No identifier has this many bits, so a code that does can fill a list without making a tie.
const too_wide = 128

inline fn code_of_word(word: u64) -> Code {
  zeros = u64(word.leading_zeros())
  rest = word <<% (zeros & 63) <<% 1
  ((64 - zeros) << code_bits) | (rest >> (64 - code_bits)) | u64((rest <<% code_bits) != 0)
}

inline fn code_of(value: i128) -> Code {
  magnitude = value.abs()
  cut = u64(magnitude >> 64).bit_width()
  word = u64(magnitude >> cut) | u64((u64.wrap(magnitude) & ((u64(1) << cut) - 1)) != 0)
  (code_of_word(word) + (u64(cut) << code_bits)) | (if value < 0 { sign_bit } else { 0 })
}

// The keys have to rise.
pub fn Census.of(run: [Entry]) -> Census {
  require not run.is_empty()

  has_equal_values = any at in 1..run.size { run[at - 1].value() == run[at].value() }
  codes = run.map(entry => code_of(entry.value()))
  Census { ..Census.of_codes(codes, at => run[at]), has_equal_values }
}

// Does the same for rising identifiers that have no sign or leading zeros.
pub inline fn Census.of_words(words: [u64], entry_at: fn(Int) -> Entry) -> Census {
  Census.of_codes(codes_of(words), entry_at)
}

simd fn codes_of(words: [u64]) -> List<Code> {
  var codes = List<Code>()
  codes.reserve(words.size + 64)
  for word in words { codes.push(code_of_word(word)) }
  codes
}

inline fn Census.of_codes(take codes: List<Code>, entry_at: fn(Int) -> Entry) -> Census {
  count = codes.size
  codes.grow_to((count - 1).round_up(64) + 1, u64(too_wide) << code_bits)
  var by_format = [Ties {}; 3]
  for format in Format.all {
    by_format[Int(format)] = Ties.of(tie_marks(codes, format), count, entry_at)
  }

  Census {
    count,
    first: entry_at(0),
    last: entry_at(count - 1),
    has_equal_values: false,
    by_format,
  }
}

// A format's last bit, in a code.
type Unit = u64 where 2 <= it <= 1 << code_bits

simd fn tie_marks(codes: [Code], format: Format) -> List<u64> {
  infinity = u64(min(format.max_width + 1, too_wide)) << code_bits
  if infinity <= codes[0] < sign_bit { return [] }

  unit: Unit = u64(1) << (code_bits + 1 - format.precision)
  var marks = List<u64>.filled(codes.size / 64, 0), held = List<u64>.filled(codes.size, 0)
  for at, code in codes {
    held[at] = (code + (unit / 2 - 1 + u64((code & unit) != 0))) & ~(unit - 1)
  }

  for word, edit mask in marks {
    row = held[64 * word..64 * word + 65]
    mask = masks.bitmask_x64(k => (row[k] == row[k + 1]) & ((row[k] & ~sign_bit) < infinity))
  }

  marks
}

// Bit i of `marks` says whether identifier i is tied with the next, and there are `size` of those.
inline fn Ties.of(marks: [u64], size: Int, entry_at: fn(Int) -> Entry) -> Ties {
  word = marks.find_where(it => it != 0) else return Ties {}
  lowest = 64 * word + marks[word].trailing_zeros()
  var count = 0, sets = 0, carry: u64 = 0
  for mask in marks {
    count += mask.count_ones()
    sets += (mask & ~((mask <<% 1) | carry)).count_ones()
    carry = mask >> 63
  }

  at_end = ((marks[(size - 2) / 64] >> ((size - 2) % 64)) & 1) != 0
  Ties {
    count,
    sets,
    at_start: lowest == 0,
    at_end,
    lowest: (entry_at(lowest), entry_at(lowest + 1)),
  }
}

pub fn Census.move_down(edit self, lines: Int) {
  @first.line += lines
  @last.line += lines
  for edit ties in @by_format {
    if edit ties.lowest is some(pair) {
      (pair.0.line, pair.1.line) = (pair.0.line + lines, pair.1.line + lines)
    }
  }
}

pub fn join_all(runs: [Census?]) -> Census? {
  var whole: Census? = none
  for run in runs {
    later = run else continue
    whole = if whole is some(census) { census.followed_by(later) } else { later }
  }

  whole
}

// The later run begins with this one's last identifier, or above it.
pub fn Census.followed_by(self, later: Census) -> Census {
  require @last.key <= later.first.key

  is_repeat = @last.key == later.first.key
  if is_repeat { @joined(later) } else { @joined(Census.of([@last, later.first])).joined(later) }
}

// Here the two runs share an identifier, whose line is the one that came first.
fn Census.joined(self, later: Census) -> Census {
  if later.count == 1 { return self }
  Census {
    count: @count + later.count - 1,
    first: @first,
    last: later.last,
    has_equal_values: @has_equal_values or later.has_equal_values,
    by_format: [@joined_ties(later, 0), @joined_ties(later, 1), @joined_ties(later, 2)],
  }
}

fn Census.joined_ties(self, later: Census, format: Int) -> Ties {
  (ties, more) = (@by_format[format], later.by_format[format])
  Ties {
    count: ties.count + more.count,
    sets: ties.sets + more.sets - Int(ties.at_end and more.at_start),
    at_start: if @count == 1 { more.at_start } else { ties.at_start },
    at_end: more.at_end,
    lowest: ties.lowest
      else more.lowest.map(((a, b)) => (if more.at_start { @last } else { a }, b)),
  }
}
