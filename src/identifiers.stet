// The different identifiers in a column, in order of value.
import parallel
import ./census { Census }
import ./entries { Entry, Store, max_digits, max_zeros }
import ./number { Number }

// 007 and 7 are different identifiers, but 7 and 7.0 are the same. `line` is where it first
// appears.
pub data Identifier { value: Number, zeros: Int, line: Int }

pub Identifier is Shown {
  fn text(self) -> Text {
    value = @value.to_digits()
    "{if value.negative { "-" } else { "" }}{"0".repeat(@zeros)}{value.with_sign(false)}"
  }
}

fn Identifier.is_before(self, other: Identifier) -> Bool {
  if @value != other.value { return @value.is_below(other.value) }
  (@zeros, @line) < (other.zeros, other.line)
}

pub fn Identifier.of(entry: Entry) -> Identifier {
  Identifier { value: Number.from_whole(entry.value()), zeros: entry.zeros(), line: entry.line }
}

// Returns none unless it's a whole number that an entry has room for.
pub inline fn Identifier.to_entry(self) -> Entry? {
  if @zeros > max_zeros { none } else { Entry(try @value.to_whole(max_digits), @zeros, @line) }
}

// Counts the zeros that pad a number's text. The one in 0 or 0.5 doesn't.
pub inline fn leading_zeros(text: [u8]) -> Int {
  start = Int(text.first() is some('-' | '+'))
  var at = start
  while at + 1 < text.size and text[at] == '0' and text[at + 1].is_digit() { at += 1 }
  at - start
}

// Entries are sorted and packed once there are this many.
const run_size = 1 << 15

// Repeats among fewer entries than this take too little room to be worth a sort.
const ample_entries = 1 << 20

pub type Identifiers {
  pending: List<Entry> = [],
  pub readonly store: Store = Store(),
  others: List<Identifier> = [],  // Those that can't be entries.
  sorted_entries: Int = 0,        // How many of each there were after the last sort.
  sorted_others: Int = 0,
}

pub fn Identifiers.new() -> Identifiers { Identifiers {} }

// This includes repeats, until they're sorted.
pub fn Identifiers.count(self) -> Int { @pending.size + @store.count + @others.size }

pub inline fn Identifiers.add(edit self, take identifier: Identifier) {
  if identifier.to_entry() is some(entry) { @add_entry(entry) } else { @others.push(identifier) }
}

pub inline fn Identifiers.add_entry(edit self, entry: Entry) {
  @pending.push(entry)
  if @pending.size >= run_size { @store.add(edit @pending) }
}

// Makes them as small as it can without a full sort.
pub fn Identifiers.pack(edit self) {
  @store.add(edit @pending)
  @pending.shrink_to_fit()
}

pub fn Identifiers.move_down(edit self, lines: Int) {
  for edit entry in @pending { entry.line += lines }
  @store.move_down(lines)
  for edit identifier in @others { identifier.line += lines }
}

// Sorting whenever the count has doubled keeps memory in proportion to the different identifiers.
pub fn Identifiers.append(edit self, take later: Identifiers, ample: Int = ample_entries) {
  later.pack()
  @store.append(take later.store)
  @others.append(take later.others)
  if @store.count >= max(2 * @sorted_entries, ample) { @sort_entries() }
  if @others.size >= 2 * @sorted_others { @sort_others() }
}

// Sorts them, and drops repeats. Each keeps its first line.
pub fn Identifiers.sort(edit self) {
  @sort_entries()
  @sort_others()
}

fn Identifiers.sort_entries(edit self) {
  @pack()
  @store.sort()
  @sorted_entries = @store.count
}

fn Identifiers.sort_others(edit self) {
  if @others.size == @sorted_others { return }
  parallel.sort_owned(edit @others, (a, b) => a.is_before(b))
  @others.dedup_by(it => (it.value, it.zeros))
  @sorted_others = @others.size
}

pub inline fn Identifiers.each_in_order<E>(self, visit: fn(Identifier) fails E) {
  require @count() == @sorted_entries + @sorted_others

  var next = 0
  for block in @store.blocks {
    block.each(entry => {
      identifier = Identifier.of(entry)
      while next < @others.size and @others[next].is_before(identifier) {
        visit(@others[next])
        next += 1
      }

      visit(identifier)
    })
  }

  for identifier in @others[next..] { visit(identifier) }
}

// Returns none unless there are some, and all of them are entries.
pub fn Identifiers.census(self) -> Census? {
  require @count() == @sorted_entries + @sorted_others

  if not @others.is_empty() { return none }
  parts = parallel.map(@store.blocks.chunks(32).list(), blocks => {
    var run = List<Entry>()
    for block in blocks { block.each(entry => run.push(entry)) }
    Census.of(run)
  })

  var whole = copy try parts.first()
  for part in parts[1..] { whole.append(part) }
  whole
}

// Whether any two differ only in their leading zeros.
pub fn Identifiers.has_equal_values(self) -> Bool {
  var previous: Number? = none, found = false
  @each_in_order(identifier => {
    if previous == identifier.value { found = true }
    previous = identifier.value
  })

  found
}
