// Remembers which identifiers a column has had, so that the cores can drop repeats as they read.
// It may forget one, which only costs time, but it never knows one that it wasn't taught.
import masks
import ./keys { Key, Keys }

// All cores share a Filter for each column. Only rows before those being read have been taught.
pub port Seen {
  unknown(column: Int, keys: Keys) -> List<u32>
  is_full(column: Int) -> Bool
  learn(column: Int, keys: Keys)

  // Whether the column's identifiers have risen so far, so that they're worth forgetting.
  is_rising(column: Int) -> Bool
  note_fall(column: Int)
}

// A bucket is a cache line. It has its keys' first words, then their second words, and so on.
type Bucket = [u32; 16]

type Width = Int where 1 <= it <= 3

// No key begins with this word.
const vacant: u32 = 0xffff_ffff

// A key is in one of this many buckets from its first choice.
const max_probes = 8

// A column with more different identifiers than this probably has no repeats.
const max_keys = 1 << 21

type Table { width: Width = 1, homes: u32 = 0, buckets: List<Bucket> = [], count: Int = 0 }

pub locked type Filter { table: Table = Table {}, has_fallen: Bool = false }

pub fn Filter.new() -> Filter { Filter {} }

pub Filter is Seen {
  // Returns the positions of the keys that it doesn't know.
  fn unknown(self, _column: Int, keys: Keys) -> List<u32> { @table.unknown(keys) }

  fn is_full(self, _column: Int) -> Bool { @table.count >= max_keys }

  fn learn(edit self, _column: Int, keys: Keys) { @table.learn(keys) }

  fn is_rising(self, _column: Int) -> Bool { not @has_fallen }

  fn note_fall(edit self, _column: Int) { @has_fallen = true }
}

fn Table.unknown(self, keys: Keys) -> List<u32> {
  if @homes == 0 or keys.width() > @width { return List.filled_by(keys.size(), at => u32(at)) }
  match @width {
    1 => unknown_in<1>(self, keys)
    2 => unknown_in<2>(self, keys)
    3 => unknown_in<3>(self, keys)
  }
}

// The first loop doesn't branch on what it finds, so that many buckets can be on their way from
// memory at once.
simd fn unknown_in<width>(table: Table, keys: Keys) -> List<u32> {
  size = keys.size()
  (first, second, third) = (keys.words[0][..size], keys.words[1][..size], keys.words[2][..size])
  homes = homes_of<width>(keys, table.homes)
  buckets = table.buckets[..]
  var missed = List<u32>.filled(size, 0), count = 0
  for at, home in homes[..size] {
    if at + ahead < size { buckets.prefetch(homes[at + ahead]) }
    missed[count] = u32(at)
    count += Int(not holds<width>(buckets[Int(home)], [first[at], second[at], third[at]]))
  }

  missed.truncate(count)
  missed.retain(at => not has<width>(buckets, homes[Int(at)], keys.key(at)))
  missed
}

const ahead = 24

inline fn homes_of<width>(keys: Keys, homes: u32) -> List<u32> {
  size = keys.size()
  (first, second, third) = (keys.words[0][..size], keys.words[1][..size], keys.words[2][..size])
  var found = List<u32>.filled(size, 0)
  for at in 0..size {
    found[at] = home_of<width>([first[at], second[at], third[at]], homes)
  }

  found
}

inline fn home_of<width>(key: Key, homes: u32) -> u32 {
  var hash = key[0] *% 0x9e37_79b1
  for word in 1..width { hash = (hash.rotate_left(15) ^ key[word]) *% 0x85eb_ca6b }
  u32((u64(hash) * u64(homes)) >> 32)
}

inline fn holds<width>(bucket: Bucket, key: Key) -> Bool {
  var found: u32 = (1 << (16 / width)) - 1
  for word in 0..width {
    found &= u32(masks.bitmask_x16(k => bucket[k] == key[word])) >> (16 / width * word)
  }

  found != 0
}

inline fn has<width>(buckets: [Bucket], home: u32, key: Key) -> Bool {
  for bucket in buckets[Int(home)..Int(home) + max_probes] {
    if holds<width>(bucket, key) { return true }
    if bucket[16 / width - 1] == vacant { return false }
  }

  false
}

fn Table.learn(edit self, keys: Keys) {
  (width, count) = (max(@width, keys.width()), @count + keys.size())
  if width > @width or 4 * count > 3 * @homes * (16 / width) { @rebuild(width, count) }
  @insert_all(keys)
}

// Makes room for twice the count of keys.
fn Table.rebuild(edit self, width: Width, count: Int) {
  homes = u32((2 * count).ceil_div(16 / width))
  old_table = replace(edit self, Table {
    width,
    homes,
    buckets: List.filled(homes + max_probes, [vacant; 16]),
  })

  var batch = Keys()
  slots = 16 / old_table.width
  for chunk in old_table.buckets.chunks(256) {
    batch.clear()
    for bucket in chunk {
      for slot in 0..slots {
        if bucket[slot] == vacant { break }
        var key: Key = [0; 3]
        for word in 0..old_table.width { key[word] = bucket[slots * word + slot] }
        batch.push_key(key, 0)
      }
    }

    @insert_all(batch)
  }
}

fn Table.insert_all(edit self, keys: Keys) {
  match @width {
    1 => insert_in<1>(edit self, keys)
    2 => insert_in<2>(edit self, keys)
    3 => insert_in<3>(edit self, keys)
  }
}

simd fn insert_in<width>(edit table: Table, keys: Keys) {
  homes = homes_of<width>(keys, table.homes)
  slots = 16 / width
  for at, home in homes {
    if at + ahead < homes.size { table.buckets.prefetch(homes[at + ahead]) }
    key = keys.key(at)
    for edit bucket in table.buckets[Int(home)..Int(home) + max_probes] {
      if holds<width>(bucket, key) { break }
      slot = masks.first_set_bit(masks.bitmask_x16(k => bucket[k] == vacant))
      if slot >= slots { continue }
      for word in 0..width { bucket[slots * word + slot] = key[word] }
      table.count += 1
      break
    }
  }
}
