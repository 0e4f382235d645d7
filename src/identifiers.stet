// A column's identifiers. They're gathered in any order while its rows are read, and then sorted.
import parallel
import ./census { Census, join_all }
import ./entries { Entry, Store }
import ./identity { Identifier }
import ./number { Number }
import ./piles { EntryPile, OtherPile, Spellings }

// Identifiers that rise from row to row can be counted as they pass, and then forgotten. If others
// turn out to fall among them, the count is `spoiled`, and their rows have to be read again.
pub type Forgotten = nothing | counted(Census) | spoiled

fn Forgotten.append(edit self, later: Forgotten) {
  if self is :nothing {
    self = later
  } else if edit self is :counted(census)
      and later is :counted(more)
      and census.last.key <= more.first.key {
    census = census.followed_by(more)
  } else if later is not :nothing {
    self = :spoiled
  }
}

// How many entries the filter let through, with their repeats, and how many repeats it dropped.
pub data Sifted { passed: Int = 0, dropped: Int = 0 }

// Those that have been read so far.
pub type Identifiers {
  // Each identifier is in one of these three, unless it was forgotten.
  pub readonly entries: EntryPile = EntryPile(),
  others: OtherPile = OtherPile(),
  spellings: Spellings = Map(),

  pub readonly forgotten: Forgotten = :nothing,
  pub sifted: Sifted = Sifted {},
}

pub fn Identifiers.new() -> Identifiers { Identifiers {} }

// This includes repeats.
pub fn Identifiers.kept(self) -> Int { @entries.count() + @others.items.size + @spellings.size }

pub inline fn Identifiers.add_entry(edit self, entry: Entry) { @entries.add(entry) }

// Adds one that can't be an entry.
pub inline fn Identifiers.add_other(edit self, take identifier: Identifier) {
  @others.add(identifier)
}

// Adds a number that's only the same as one with the same text. Call it in the order of the rows.
pub fn Identifiers.add_spelling(edit self, text: [u8], line: Int) {
  _ = @spellings.get_or_insert(text, line)
}

pub fn Identifiers.forget(edit self, run: Census) { @forgotten.append(:counted(run)) }

// Makes them smaller before they're appended. Each core does this for its own rows.
pub fn Identifiers.pack(edit self) {
  @entries.pack()
  @others.sort()
}

pub fn Identifiers.move_down(edit self, lines: Int) {
  @entries.move_down(lines)
  @others.move_down(lines)
  for _, edit line in @spellings { line += lines }
  if edit @forgotten is :counted(census) { census.move_down(lines) }
}

pub fn Identifiers.append(edit self, take later: Identifiers) {
  // It never holds more than a million entries, or eight times what their last sort left. To that,
  // add twice what the others' last sort left, and each different spelling once.
  claim @kept()
    <= max(1 << 20, 8 * @entries.sorted_count) + 2 * @others.sorted_count + @spellings.size

  @entries.append(take later.entries)
  @others.append(take later.others)
  for text, line in later.spellings { @add_spelling(text, line) }
  @forgotten.append(later.forgotten)
  @sifted.passed += later.sifted.passed
  @sifted.dropped += later.sifted.dropped
}

pub fn Identifiers.into_sorted(take self) -> SortedIdentifiers {
  var sorted = SortedIdentifiers {
    entries: (take @entries).into_store(),
    others: (take @others).into_sorted(take @spellings),
    forgotten: @forgotten,
  }

  sorted.sort_and_count_entries()
  sorted
}

// The different identifiers in a whole column, in order of value, each with its first line.
pub type SortedIdentifiers {
  entries: Store,
  others: List<Identifier>,
  pub readonly forgotten: Forgotten,    // If it's spoiled, some are missing until they're recalled.
  pub readonly census: Census? = none,  // It covers them all, if they're all entries.
}

pub fn SortedIdentifiers.count(self) -> Int { @census?.count else @kept() }

// This leaves out those that were forgotten.
pub fn SortedIdentifiers.kept(self) -> Int { @entries.count + @others.size }

// Makes up for what was forgotten, which `again` has all of. Only entries are ever forgotten.
pub fn SortedIdentifiers.recall(edit self, take again: Identifiers) {
  @forgotten = :nothing
  @entries.append((take again.entries).into_store())
  @sort_and_count_entries()
}

fn SortedIdentifiers.sort_and_count_entries(edit self) {
  @entries.sort()
  @census = @take_census()

  // With equal values, every type merges some, and only floats' merges were counted.
  if @forgotten is :counted(_) and @census?.has_equal_values != false {
    (@forgotten, @census) = (:spoiled, none)
  }
}

pub inline fn SortedIdentifiers.each_in_order<E>(self, visit: fn(Identifier) fails E) {
  require @forgotten is :nothing

  var next = 0
  for block in @entries.blocks {
    block.each(entry => {
      identifier = Identifier.of(entry)
      while next < @others.size and @others[next].is_before(identifier) {
        visit(@others[next])
        next += 1
      }

      visit(identifier)
    })
  }

  for identifier in @others[next..] { visit(identifier) }
}

fn SortedIdentifiers.take_census(self) -> Census? {
  if not @others.is_empty() or @forgotten is :spoiled { return none }
  :counted(middle) = @forgotten else return census_of(@entries, _ => true)

  below = census_of(@entries, it => (it.key, it.line) < (middle.first.key, middle.first.line))
  above = census_of(@entries, it => (it.key, it.line) > (middle.last.key, middle.last.line))
  if (below?.count else 0) + (above?.count else 0) < @entries.count { return none }
  join_all([below, middle, above])
}

inline fn census_of(store: Store, is_included: pure fn(Entry) -> Bool) -> Census? {
  join_all(parallel.map(store.blocks.chunks(8).list(), blocks => {
    var run = List<Entry>()
    for block in blocks {
      block.each(entry => {
        if is_included(entry) { run.push(entry) }
      })
    }

    if run.is_empty() { none } else { Census.of(run) }
  }))
}

// Whether any two differ only in how they're written.
pub fn SortedIdentifiers.has_equal_values(self) -> Bool {
  var previous: Number? = none, found = false
  @each_in_order(identifier => {
    if previous == identifier.value { found = true }
    previous = identifier.value
  })

  found
}
