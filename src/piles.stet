// Two stores of identifiers, in which repeats pile up until a sort drops them. Each sorts itself
// whenever it has multiplied, which keeps memory in proportion to the different identifiers.
import parallel
import ./entries { Entry, Store }
import ./identity { Identifier }

// Entries are sorted and packed once there are this many.
const run_size = 1 << 15

// Fewer than this wait to be packed with later ones, since many short runs are slow to sort.
const short_run = 1 << 10

// Repeats among fewer entries than this take too little room to be worth a sort.
const ample_entries = 1 << 20

// The short whole identifiers, which are packed.
pub type EntryPile {
  pending: List<Entry> = [],  // Those that are yet to be packed.
  store: Store = Store(),
  pub readonly sorted_count: Int = 0,  // How many the last sort left.
  had_repeats: Bool = false,           // Whether it dropped many.
}

pub fn EntryPile.new() -> EntryPile { EntryPile {} }

pub fn EntryPile.count(self) -> Int { @pending.size + @store.count }

pub inline fn EntryPile.add(edit self, entry: Entry) {
  @pending.push(entry)
  if @pending.size >= run_size { @store.add(edit @pending) }
}

// Visits them in no order, and with any repeats.
pub inline fn EntryPile.each(self, visit: fn(Entry)) {
  for block in @store.blocks { block.each(visit) }
  for entry in @pending { visit(entry) }
}

// Packs the pending entries, unless they're too few to make a good run.
pub fn EntryPile.pack(edit self) {
  if @pending.size >= short_run or @store.count > 0 { @store.add(edit @pending) }
  @pending.shrink_to_fit()
}

pub fn EntryPile.move_down(edit self, lines: Int) {
  for edit entry in @pending { entry.line += lines }
  @store.move_down(lines)
}

pub fn EntryPile.append(edit self, take later: EntryPile) {
  claim @count() <= max(1 << 20, 8 * @sorted_count)

  @pending.append(take later.pending)
  if later.store.count > 0
      or @pending.size >= (@store.count / 8).clamp(short_run / 4, 4 * short_run) {
    @store.add(edit @pending)
  }

  @store.append(take later.store)
  growth = if @had_repeats { 2 } else { 8 }
  if @count() >= max(growth * @sorted_count, ample_entries) { @sort() }
}

fn EntryPile.sort(edit self) {
  @store.add(edit @pending)
  before = @store.count
  @store.sort()
  @had_repeats = 8 * @store.count < 7 * before
  @sorted_count = @store.count
}

// The result isn't sorted.
pub fn EntryPile.into_store(take self) -> Store {
  var store = take @store, pending = take @pending
  store.add(edit pending)
  store
}

// The first line of each text that has to be kept as it's written. These never repeat.
pub type Spellings = Map<List<u8>, Int>

// The identifiers that can't be entries. One may have any number of digits, so it's sorted when
// either their count or their digits have doubled.
pub type OtherPile {
  pub readonly items: List<Identifier> = [],
  pub readonly sorted_count: Int = 0,  // How many the last sort left.
  spare_digits: Int = 0,  // How many digits can be added before there are twice as many as it left.
}
  // However they come in, there are never over twice as many as the last sort left.
  claim every pub method {
    if old @items.size <= 2 * old @sorted_count { @items.size <= 2 * @sorted_count }
  }

pub fn OtherPile.new() -> OtherPile { OtherPile {} }

pub inline fn OtherPile.add(edit self, take identifier: Identifier) {
  digits = identifier.value.digit_count()
  @items.push(identifier)
  @count_growth(digits)
}

pub fn OtherPile.append(edit self, take later: OtherPile) {
  claim @items.size <= 2 * @sorted_count

  digits = digits_in(later.items)
  @items.append(take later.items)
  @count_growth(digits)
}

pub fn OtherPile.move_down(edit self, lines: Int) {
  for edit identifier in @items { identifier.line += lines }
}

// Call this once items with this many digits have been added. It sorts them if they've doubled.
inline fn OtherPile.count_growth(edit self, digits: Int) {
  @spare_digits -= digits
  if @items.size >= 2 * @sorted_count or @spare_digits < 0 { @sort() }
}

pub fn OtherPile.sort(edit self) {
  if @items.size == @sorted_count { return }
  sort_and_dedup(edit @items)
  (@sorted_count, @spare_digits) = (@items.size, digits_in(@items))
}

// Returns them and the spellings, in order and with no repeats.
pub fn OtherPile.into_sorted(take self, take spellings: Spellings) -> List<Identifier> {
  var items = take @items
  for (text, line) in take spellings.into_list() { items.push(Identifier.spelled(text, line)) }
  if items.size != @sorted_count { sort_and_dedup(edit items) }
  items
}

// Each keeps its first line. It's inline because a lone value that repeats is sorted on every row.
inline fn sort_and_dedup(edit items: List<Identifier>) {
  parallel.sort_owned(edit items, (a, b) => a.is_before(b))

  // `dedup_by` would copy each value and spelling.
  var kept = 1
  for at in 1..items.size {
    if items[at].is_same(items[kept - 1]) { continue }
    items.swap(kept, at)
    kept += 1
  }

  items.truncate(kept)
}

fn digits_in(items: [Identifier]) -> Int { items.sum(it => it.value.digit_count()) }
