// The different identifiers in a column, in order of value.
import parallel
import ./census { Census, join_all }
import ./entries { Entry, Store }
import ./identity { Identifier }
import ./number { Number }

// Entries are sorted and packed once there are this many.
const run_size = 1 << 15

// Fewer than this wait to be packed with later ones, since many short runs are slow to sort.
const short_run = 1 << 10

// Repeats among fewer entries than this take too little room to be worth a sort.
const ample_entries = 1 << 20

// Identifiers that rise from row to row can be counted as they pass, and then forgotten. If others
// turn out to fall among them, the count is `spoiled`, and their rows have to be read again.
pub type Forgotten = nothing | counted(Census) | spoiled

fn Forgotten.append(edit self, later: Forgotten) {
  if self is :nothing {
    self = later
  } else if edit self is :counted(census)
      and later is :counted(more)
      and census.last.key <= more.first.key {
    census = census.followed_by(more)
  } else if later is not :nothing {
    self = :spoiled
  }
}

pub type Identifiers {
  pub readonly forgotten: Forgotten = :nothing,
  pub readonly census: Census? = none,  // After a sort, it covers them all, if they're all entries.
  pub dropped: Int = 0,                 // How many repeats the filter kept from being added.
  pub readonly added: Int = 0,          // How many entries were, with their repeats.
  pending: List<Entry> = [],
  store: Store = Store(),
  others: List<Identifier> = [],  // Those that can't be entries.
  had_repeats: Bool = false,      // Whether the last sort dropped many entries.
  sorted_entries: Int = 0,        // How many of each there were after the last sort.
  sorted_others: Int = 0,
  spare_digits: Int = 0,  // How many digits can be added before the others have twice as many.

  // The first line of each text that has to be kept as it is. A sort moves these to the others.
  spellings: Map<List<u8>, Int> = Map(),
}
  // However the others come in, they never pile up.
  claim every pub method {
    if old @others.size <= 2 * old @sorted_others { @others.size <= 2 * @sorted_others }
  }

pub fn Identifiers.new() -> Identifiers { Identifiers {} }

// This includes repeats, until they're sorted.
pub fn Identifiers.count(self) -> Int { @census?.count else @kept() }

pub fn Identifiers.kept(self) -> Int {
  @pending.size + @store.count + @others.size + @spellings.size
}

pub fn Identifiers.forget(edit self, run: Census) { @forgotten.append(:counted(run)) }

// Makes up for what was forgotten, which `again` has all of.
pub fn Identifiers.recall(edit self, take again: Identifiers) {
  @forgotten = :nothing
  @append(Identifiers { ..again, spellings: Map() })  // Those were kept the first time.
}

// Adds one that can't be an entry.
pub inline fn Identifiers.add_other(edit self, take identifier: Identifier) {
  @spare_digits -= identifier.value.digit_count()
  @others.push(identifier)
  @sort_others_if_doubled()
}

// Adds a number that's only the same as one with the same text. Call it in the order of the rows.
pub fn Identifiers.add_spelling(edit self, text: [u8], line: Int) {
  _ = @spellings.get_or_insert(text, line)
}

pub inline fn Identifiers.add_entry(edit self, entry: Entry) {
  @pending.push(entry)
  @added += 1
  if @pending.size >= run_size { @store.add(edit @pending) }
}

// Visits the entries in no order, and with any repeats.
pub inline fn Identifiers.each_entry(self, visit: fn(Entry)) {
  for block in @store.blocks { block.each(visit) }
  for entry in @pending { visit(entry) }
}

// Packs the pending entries, unless they're too few to make a good run, and drops the others'
// repeats. Each core does this for its own rows.
pub fn Identifiers.pack(edit self) {
  if @pending.size >= short_run or @store.count > 0 { @store.add(edit @pending) }
  @pending.shrink_to_fit()
  @sort_others()
}

pub fn Identifiers.move_down(edit self, lines: Int) {
  for edit entry in @pending { entry.line += lines }
  @store.move_down(lines)
  if edit @forgotten is :counted(census) { census.move_down(lines) }
  for edit identifier in @others { identifier.line += lines }
  for _, edit line in @spellings { line += lines }
}

// Sorting whenever the count or the digits have multiplied keeps memory in proportion to the
// different identifiers.
pub fn Identifiers.append(edit self, take later: Identifiers) {
  // It never holds more than a million, or eight times what was left by the last sort, apart from
  // each different spelling once.
  claim @kept() <= max(1 << 20, 8 * @sorted_entries) + 2 * @sorted_others + @spellings.size

  @added += later.added
  @pending.append(take later.pending)
  if later.store.count > 0
      or @pending.size >= (@store.count / 8).clamp(short_run / 4, 4 * short_run) {
    @store.add(edit @pending)
  }

  @forgotten.append(later.forgotten)
  @store.append(take later.store)
  @spare_digits -= digits_in(later.others)
  @others.append(take later.others)
  for text, line in later.spellings { @add_spelling(text, line) }
  growth = if @had_repeats { 2 } else { 8 }
  if @store.count + @pending.size >= max(growth * @sorted_entries, ample_entries) {
    @sort_entries()
  }

  @sort_others_if_doubled()
}

fn digits_in(others: [Identifier]) -> Int { others.sum(it => it.value.digit_count()) }

// Sorts them, and drops repeats. Each keeps its first line.
pub fn Identifiers.sort(edit self) {
  @sort_entries()
  for (text, line) in take replace(edit @spellings, Map()).into_list() {
    @others.push(Identifier.spelled(text, line))
  }

  @sort_others()
  @census = @take_census()

  // With equal values, every type merges some, and only floats' merges were counted.
  if @forgotten is :counted(_) and @census?.has_equal_values != false {
    (@forgotten, @census) = (:spoiled, none)
  }
}

fn Identifiers.sort_entries(edit self) {
  @store.add(edit @pending)
  before = @store.count
  @store.sort()
  @had_repeats = 8 * @store.count < 7 * before
  @sorted_entries = @store.count
}

fn Identifiers.sort_others_if_doubled(edit self) {
  if @others.size >= 2 * @sorted_others or @spare_digits < 0 { @sort_others() }
}

fn Identifiers.sort_others(edit self) {
  if @others.size == @sorted_others { return }
  parallel.sort_owned(edit @others, (a, b) => a.is_before(b))

  // `dedup_by` would copy each value and spelling.
  var kept = 1
  for at in 1..@others.size {
    if @others[at].is_same(@others[kept - 1]) { continue }
    @others.swap(kept, at)
    kept += 1
  }

  @others.truncate(kept)
  (@sorted_others, @spare_digits) = (kept, digits_in(@others))
}

pub inline fn Identifiers.each_in_order<E>(self, visit: fn(Identifier) fails E) {
  require @kept() == @sorted_entries + @sorted_others, @forgotten is :nothing

  var next = 0
  for block in @store.blocks {
    block.each(entry => {
      identifier = Identifier.of(entry)
      while next < @others.size and @others[next].is_before(identifier) {
        visit(@others[next])
        next += 1
      }

      visit(identifier)
    })
  }

  for identifier in @others[next..] { visit(identifier) }
}

fn Identifiers.take_census(self) -> Census? {
  if not @others.is_empty() or @forgotten is :spoiled { return none }
  :counted(middle) = @forgotten else return census_of(@store, _ => true)

  below = census_of(@store, it => (it.key, it.line) < (middle.first.key, middle.first.line))
  above = census_of(@store, it => (it.key, it.line) > (middle.last.key, middle.last.line))
  if (below?.count else 0) + (above?.count else 0) < @store.count { return none }
  join_all([below, middle, above])
}

inline fn census_of(store: Store, is_included: pure fn(Entry) -> Bool) -> Census? {
  join_all(parallel.map(store.blocks.chunks(8).list(), blocks => {
    var run = List<Entry>()
    for block in blocks {
      block.each(entry => {
        if is_included(entry) { run.push(entry) }
      })
    }

    if run.is_empty() { none } else { Census.of(run) }
  }))
}

// Whether any two differ only in how they're written.
pub fn Identifiers.has_equal_values(self) -> Bool {
  var previous: Number? = none, found = false
  @each_in_order(identifier => {
    if previous == identifier.value { found = true }
    previous = identifier.value
  })

  found
}
