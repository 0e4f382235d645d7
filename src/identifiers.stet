// The different identifiers in a column, in order of value.
import parallel
import ./number { Number }

// 007 and 7 are different identifiers, but 7 and 7.0 are the same. `line` is where it first
// appears.
pub data Identifier { value: Number, zeros: Int, line: Int }

pub Identifier is Shown {
  fn text(self) -> Text {
    value = @value.to_digits()
    "{if value.negative { "-" } else { "" }}{"0".repeat(@zeros)}{value.with_sign(false)}"
  }
}

fn Identifier.is_before(self, other: Identifier) -> Bool {
  if @value == other.value { @zeros < other.zeros } else { @value.is_below(other.value) }
}

// Counts the zeros that pad a number's text. The one in 0 or 0.5 doesn't.
pub inline fn leading_zeros(text: [u8]) -> Int {
  start = Int(text.first() is some('-' | '+'))
  var at = start
  while at + 1 < text.size and text[at] == '0' and text[at + 1].is_digit() { at += 1 }
  at - start
}

// Most identifiers are unpadded and fit in an Int, and these take less room and sort faster.
data Compact { value: Int, line: Int }

pub type Identifiers {
  compact: List<Compact> = [],
  others: List<Identifier> = [],
  sorted_count: Int = 0,  // How many there were after the last sort.
}

pub fn Identifiers.new() -> Identifiers { Identifiers {} }

// This includes repeats, until they're sorted.
pub fn Identifiers.count(self) -> Int { @compact.size + @others.size }

// Identifiers have to be added in the order of their lines.
pub inline fn Identifiers.add(edit self, take identifier: Identifier) {
  if identifier.zeros == 0 and identifier.value.to_int() is some(value) {
    @compact.push(Compact { value, line: identifier.line })
  } else {
    @others.push(identifier)
  }
}

pub fn Identifiers.move_down(edit self, lines: Int) {
  for edit entry in @compact { entry.line += lines }
  for edit identifier in @others { identifier.line += lines }
}

// Sorting whenever the count has doubled keeps memory in proportion to the different identifiers.
pub fn Identifiers.append(edit self, later: Identifiers) {
  @compact.extend(later.compact)
  @others.extend(later.others)
  if @count() >= 2 * @sorted_count { @sort() }
}

// Sorts them, and drops repeats. The sorts are stable, so each keeps its first line.
pub fn Identifiers.sort(edit self) {
  @compact.sort_by_int(it => it.value)
  @compact.dedup_by(it => it.value)
  parallel.sort_owned(edit @others, (a, b) => a.is_before(b))
  @others.dedup_by(it => (it.value, it.zeros))
  @sorted_count = @count()
}

pub inline fn Identifiers.each_in_order<E>(self, visit: fn(Identifier) fails E) {
  require @count() == @sorted_count

  var next = 0
  for entry in @compact {
    identifier = Identifier { value: Number.from_int(entry.value), zeros: 0, line: entry.line }
    while next < @others.size and @others[next].is_before(identifier) {
      visit(@others[next])
      next += 1
    }

    visit(identifier)
  }

  for identifier in @others[next..] { visit(identifier) }
}

// Whether any two differ only in their leading zeros.
pub fn Identifiers.has_equal_values(self) -> Bool {
  if @others.all(it => it.zeros == 0) { return false }
  var previous: Number? = none, found = false
  @each_in_order(identifier => {
    if previous == identifier.value { found = true }
    previous = identifier.value
  })

  found
}
