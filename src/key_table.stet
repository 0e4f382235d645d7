// A hash table of keys, in which a key is nearly always in the first cache line that's tried.
part proofs/key_table

import masks
import ./keys { Key, Keys, KeyWidth, is_valid, largest }

// A bucket has its keys' first words, then their second words, and so on.
type Bucket = [u32; 16]

// No key begins with this word.
const vacant: u32 = 0xffff_ffff

// A key is in one of this many buckets from its home. If they're all full, it's left out.
const max_probes: u32 = 8

// Two words can hold a key of three. The second has room for this many bits of the third, and the
// rest move the key's home along by a multiple of `max_probes`, so that they needn't be stored.
const spare_bits = 4

// How many buckets a hash can pick. A filter stops growing long before this limit.
type Homes = u32 where it < 1 << 31

pub type KeyTable {
  width: KeyWidth,  // How many words it stores of each key.
  most_third: u32,  // The largest third word that it can hold.
  homes: Homes,
  buckets: List<Bucket>,
  pub readonly room: Int,
}
  claim @width > 1 or @most_third == 0

pub spec fn KeyTable.has(self, key: Key) -> Bool {
  any at in 0..@buckets.size { is_in_bucket(key, @buckets[at], at, @width, @homes) }
}

// Makes room for `room` keys of this width, whose third words are at most about `third`.
pub fn KeyTable.new(room: Int, key_width: KeyWidth, third: u32) -> KeyTable {
  claim every key: Key { not result.has(key) }

  moves = (third >> spare_bits) + 1
  most_moves = if third == 0 { 1 } else { moves + moves / 4 }
  width: KeyWidth = if key_width == 3 and room >= 200 * Int(most_moves) { 2 } else { key_width }
  homes = u32((8 * room).ceil_div(7 * (16 / width)))
  KeyTable {
    width,
    most_third: match width {
      1 => 0
      2 => (most_moves << spare_bits) - 1
      3 => u32.max_value()
    },
    homes,
    buckets: List.filled(
      homes + max_probes * (if width == 2 { most_moves } else { 1 }),
      [vacant; 16],
    ),
    room,
  }
}

pub fn KeyTable.can_hold(self, keys: Keys) -> Bool {
  claim if result { all_fit(keys, @width) }

  (@width > 1 or keys.width == 1) and largest(keys.words[2]) <= @most_third
}

// Returns the positions of the keys that it doesn't have.
pub fn KeyTable.missing(self, keys: Keys) -> List<u32> {
  claim keys.only_drop(result, key => @has(key))

  if not @can_hold(keys) { return keys.positions() }
  match @width {
    1 => missing_in<1>(self, keys)
    2 => missing_in<2>(self, keys)
    3 => missing_in<3>(self, keys)
  }
}

// Returns how many of them were new.
pub fn KeyTable.insert(edit self, keys: Keys) -> Int {
  proved require keys.are_valid()
  claim every key: Key {
    if @has(key) { (old self).has(key) or keys.has(key) }
  }

  if not @can_hold(keys) { panic("a key doesn't fit the table") }
  match @width {
    1 => insert_in<1>(edit self, keys)
    2 => insert_in<2>(edit self, keys)
    3 => insert_in<3>(edit self, keys)
  }
}

pub inline fn KeyTable.each(self, visit: fn(Key)) {
  slots = 16 / @width
  for at, bucket in @buckets {
    for slot in 0..slots {
      first = bucket[slot]
      if first == vacant { break }
      second = if @width > 1 { bucket[slots + slot] } else { 0 }
      if @width != 2 {
        visit([first, second, if @width > 2 { bucket[2 * slots + slot] } else { 0 }])
      } else {
        moves = (u32(at) - hashed<2>([first, second, 0], @homes)) / max_probes
        visit([
          first,
          second & (u32.max_value() >> spare_bits),
          (moves << spare_bits) | (second >> (32 - spare_bits)),
        ])
      }
    }
  }
}

inline fn hashed<width>(stored: Key, homes: Homes) -> u32 {
  var hash = stored[0] *% 0x9e37_79b1
  for word in 1..width { hash = (hash.rotate_left(15) ^ stored[word]) *% 0x85eb_ca6b }
  u32((u64(hash) * u64(homes)) >> 32)
}

// The keys' homes, and the words that are stored of them after the first.
data Located { homes: List<u32> = [], second: List<u32> = [], third: List<u32> = [] }

inline fn locate<width>(keys: Keys, homes: Homes) -> Located {
  claim is_located(result, keys, width, homes)

  size = keys.size()
  var second = List<u32>(), third = List<u32>(), found = List<u32>()
  if width > 1 {
    (second, third) = (copy keys.words[1], copy keys.words[2])
    second.grow_to(size, 0)
    third.grow_to(size, 0)
  }

  if width == 2 {
    highs = third[..second.size]
    for at, edit word in second { word |= highs[at] <<% (32 - spare_bits) }
  }

  (first, middles, highs) = (
    keys.words[0][..size],
    second[..if width > 1 { size } else { 0 }],
    third[..if width > 1 { size } else { 0 }],
  )
  for at in 0..size {
    invariant found.size == at
      and every i in 0..at { found[i] == home_of(keys.key(i), width, homes) }

    stored: Key = if width > 1 { [first[at], middles[at], highs[at]] } else { [first[at], 0, 0] }
    found.push(
      hashed<width>(stored, homes)
        + (if width == 2 { (stored[2] >> spare_bits) * max_probes } else { 0 })
    )
  }

  Located { homes: found, second, third }
}

inline fn stored_at<width>(keys: Keys, located: Located, at: Int) -> Key {
  [
    keys.words[0][at],
    if width > 1 { located.second[at] } else { 0 },
    if width > 2 { located.third[at] } else { 0 },
  ]
}

// A bucket is asked for this many keys before it's needed.
const lead = 24

// The first loop doesn't branch on what it finds, so that many buckets can be on their way from
// memory at once.
simd fn missing_in<width>(table: KeyTable, keys: Keys) -> List<u32> {
  proved require table.width == width and all_fit(keys, width)
  claim keys.only_drop(result, key => table.has(key))

  located = locate<width>(keys, table.homes)
  (buckets, homes) = (table.buckets[..], located.homes[..])
  var missed = List<u32>.filled(homes.size, 0), count = 0
  for at, home in homes {
    invariant every i in 0..at {
      (any j in 0..count { missed[j] == i }) or is_excused(table, keys.key(i))
    }

    proof found_at(table, keys.key(at), home)
    if at + lead < homes.size { buckets.prefetch(homes[at + lead]) }
    missed[count] = u32(at)
    count += Int(not holds<width>(buckets[Int(home)], stored_at<width>(keys, located, at)))
  }

  missed.truncate(count)
  for at in missed { buckets.prefetch(homes[Int(at)] + 1) }
  missed.retain(at => not is_further_on<width>(table, keys, located, at))

  missed
}

inline fn holds<width>(bucket: Bucket, stored: Key) -> Bool {
  proved require every word in width..3 { stored[word] == 0 }
  claim if result { is_stored(stored, bucket, width) }

  var found: u32 = (1 << (16 / width)) - 1
  for word in 0..width {
    found &= u32(masks.bitmask_x16(k => bucket[k] == stored[word])) >> (16 / width * word)
  }

  found != 0
}

inline fn is_further_on<width>(table: KeyTable, keys: Keys, located: Located, at: Int) -> Bool {
  spec is_sound =
    table.width == width and all_fit(keys, width) and is_located(located, keys, width, table.homes)
  claim if result and is_sound { is_excused(table, keys.key(at)) }

  (home, stored) = (Int(located.homes[at]), stored_at<width>(keys, located, at))
  for probe, bucket in table.buckets[home..home + max_probes] {
    proof if is_sound { found_at(table, keys.key(at), home + probe) }
    if holds<width>(bucket, stored) { return true }
    if bucket[16 / width - 1] == vacant { return false }
  }

  false
}

simd fn insert_in<width>(edit table: KeyTable, keys: Keys) -> Int {
  proved require table.width == width and all_fit(keys, width) and keys.are_valid()
  claim every key: Key {
    if table.has(key) { (old table).has(key) or keys.has(key) }
  }

  located = locate<width>(keys, table.homes)
  slots = 16 / width
  var known = 0
  for at, home in located.homes {
    invariant every key: Key {
      if table.has(key) { (old table).has(key) or keys.has(key) }
    }

    if at + lead < located.homes.size { table.buckets.prefetch(located.homes[at + lead]) }
    stored = stored_at<width>(keys, located, at)
    for probe, edit bucket in table.buckets[Int(home)..Int(home) + max_probes] {
      if holds<width>(bucket, stored) {
        known += 1
        break
      }

      slot = masks.first_set_bit(masks.bitmask_x16(k => bucket[k] == vacant))
      if slot >= slots { continue }
      spec earlier = bucket
      for word in 0..width { bucket[slots * word + slot] = stored[word] }
      proof adds_one_key(
        earlier,
        bucket,
        slot,
        keys.key(at),
        home + probe,
        width,
        (old table).homes,
      )
      break
    }
  }

  keys.size() - known
}
