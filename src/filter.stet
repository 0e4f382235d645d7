// Remembers which identifiers a column has had, so that the cores can drop repeats as they read.
// It may forget one, which only costs time, but it never knows one that it wasn't taught.
import ./key_bitmap { Bitmap, Spread, max_bitmap_zeros }
import ./key_table { KeyTable }
import ./keys { Key, Keys, KeyWidth, is_valid, largest }

// All cores share a Filter for each column. Only rows before those being read have been taught.
pub port Seen {
  // Returns the positions of the keys that it doesn't know.
  unknown(column: Int, keys: Keys) -> List<u32>

  // `repeats` is how many it knew among the rows that these came from.
  learn(column: Int, keys: Keys, repeats: Int)
    proved require keys.are_valid()

  is_full(column: Int) -> Bool

  // Whether the column's identifiers have risen so far, so that they're worth forgetting.
  is_rising(column: Int) -> Bool
  note_fall(column: Int)
}

pub locked type Filter { memory: Memory = Memory {}, has_fallen: Bool = false }

pub fn Filter.new() -> Filter { Filter {} }

// It learns no more than about this many.
const max_keys = 1 << 21

// It gives up on a column that has had this many with hardly a repeat.
const trial_keys = 1 << 18

pub Filter is Seen {
  fn unknown(self, _column: Int, keys: Keys) -> List<u32> { @memory.unknown(keys) }

  fn learn(edit self, _column: Int, keys: Keys, repeats: Int) { @memory.learn(keys, repeats) }

  fn is_full(self, _column: Int) -> Bool { @memory.is_full }

  fn is_rising(self, _column: Int) -> Bool { not @has_fallen }

  fn note_fall(edit self, _column: Int) { @has_fallen = true }
}

type KeySet = empty | dense(Bitmap) | hashed(KeyTable)

spec fn KeySet.has(self, key: Key) -> Bool {
  match self {
    :empty => false
    :dense(bitmap) => bitmap.has(key)
    :hashed(table) => table.has(key)
  }
}

type Memory {
  set: KeySet = :empty,
  count: Int = 0,
  repeats: Int = 0,
  is_full: Bool = false,
  expected: Int = 0,  // How many the column seems to have in all, or 0 if there's no telling.

  // These describe every key that it has been taught.
  width: KeyWidth = 1,
  spread: Spread = Spread {},
  most_third: u32 = 0,
}
  claim every key: Key {
    if @set.has(key) { is_valid(key) }
  }

fn Memory.unknown(self, keys: Keys) -> List<u32> {
  claim keys.only_drop(result, key => @set.has(key))

  match @set {
    :empty => keys.positions()
    :dense(bitmap) => bitmap.missing(keys)
    :hashed(table) => table.missing(keys)
  }
}

fn Memory.learn(edit self, keys: Keys, repeats: Int) {
  proved require keys.are_valid()
  claim every key: Key {
    if @set.has(key) { (old @set).has(key) or keys.has(key) }
  }

  if keys.size() == 0 or @is_full { return }
  @width = max(@width, keys.width)
  @spread = @spread.with_keys(keys)
  @most_third = max(@most_third, largest(keys.words[2]))
  fits = match @set {
    :empty => false
    :dense(bitmap) => bitmap.can_hold(keys)
    :hashed(table) => table.can_hold(keys) and max(@count + keys.size(), @expected) <= table.room
  }

  if not fits { @rebuild(@count + keys.size()) }
  added = @set.insert(keys)

  // If a tenth of these rows were known, it has probably seen a tenth of the identifiers.
  known = repeats + keys.size() - added
  @expected = if known >= 100 { min(@count * (known + added) / known, max_keys) } else { 0 }
  @count += added
  @repeats += known
  @is_full = @count >= max_keys
  if @count >= trial_keys and @repeats < @count / 100 { self = Memory { is_full: true } }
}

// Growing straight to the size that's expected saves time, and holding two large tables at once.
fn Memory.rebuild(edit self, needed: Int) {
  claim every key: Key {
    if @set.has(key) { (old @set).has(key) }
  }

  room = if @expected == 0 {
    2 * needed
  } else {
    max(@expected + @expected / 4, needed + needed / 2)
  }

  range = @spread.most - @spread.least
  fresh: KeySet = if @width == 1 and @spread.most_zeros <= max_bitmap_zeros and range <= 8 * room {
    :dense(Bitmap(@spread.least - min(range / 4, @spread.least), @spread.most + range / 4))
  } else {
    :hashed(KeyTable(room, @width, @most_third))
  }

  var batch = Keys()
  earlier = replace(edit @set, fresh)
  earlier.each(key => {
    invariant every at in 0..batch.size() { earlier.has(batch.key(at)) }
    invariant every other: Key {
      if @set.has(other) { earlier.has(other) }
    }

    prove earlier.has(key)
    batch.push_key(key)
    if batch.size() < 2048 { return }
    _ = @set.insert(batch)
    batch.clear()
  })

  _ = @set.insert(batch)
}

fn KeySet.insert(edit self, keys: Keys) -> Int {
  proved require keys.are_valid()
  claim every key: Key {
    if @has(key) { (old self).has(key) or keys.has(key) }
  }

  match edit self {
    :empty => panic("it's rebuilt first")
    :dense(bitmap) => bitmap.insert(keys)
    :hashed(table) => table.insert(keys)
  }
}

inline fn KeySet.each(self, visit: fn(Key)) {
  match self {
    :empty => {}
    :dense(bitmap) => bitmap.each(visit)
    :hashed(table) => table.each(visit)
  }
}
