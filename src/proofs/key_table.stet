// Shows that a table has no key that wasn't inserted, even when it stores two words for three.
part of key_table

spec fn fits(key: Key, width: Int) -> Bool { width > 1 or (key[1] == 0 and key[2] == 0) }

spec fn all_fit(keys: Keys, width: Int) -> Bool {
  every at in 0..keys.size() { fits(keys.key(at), width) }
}

spec fn stored_of(key: Key, width: Int) -> Key {
  if width == 2 {
    [key[0], key[1] | (key[2] <<% 28), 0]
  } else if width == 1 {
    [key[0], 0, 0]
  } else {
    key
  }
}

spec fn home_of(key: Key, width: Int, homes: Homes) -> Int {
  match width {
    1 => hashed<1>(stored_of(key, 1), homes)
    2 => hashed<2>(stored_of(key, 2), homes) + (key[2] >> 4) * 8
    else => hashed<3>(key, homes)
  }
}

spec fn is_located(located: Located, keys: Keys, width: Int, homes: Homes) -> Bool {
  located.homes.size == keys.size()
    and (width == 1 or (located.second.size == keys.size() and located.third.size == keys.size()))
    and every at in 0..keys.size() {
      located.homes[at] == home_of(keys.key(at), width, homes)
        and (width == 1 or located.second[at] == stored_of(keys.key(at), width)[1])
        and (width == 1 or located.third[at] == keys.key(at)[2])
    }
}

spec fn in_slot(bucket: Bucket, slot: Int, width: Int) -> Key {
  require 1 <= width <= 3, 0 <= slot < slots_for(width)

  match width {
    1 => [bucket[slot], 0, 0]
    2 => [bucket[slot], bucket[8 + slot], 0]
    else => [bucket[slot], bucket[5 + slot], bucket[10 + slot]]
  }
}

spec fn slots_for(width: Int) -> Int {
  if width == 1 { 16 } else if width == 2 { 8 } else { 5 }
}

spec fn is_stored(stored: Key, bucket: Bucket, width: KeyWidth) -> Bool {
  any slot in 0..slots_for(width) { in_slot(bucket, slot, width) == stored }
}

// Whether these words stand for the key, in the bucket at this position.
spec fn stands_for(stored: Key, key: Key, at: Int, width: KeyWidth, homes: Homes) -> Bool {
  stored[0] != vacant
    and if width != 2 {
      key == stored
    } else {
      key[0] == stored[0]
        and key[1] == stored[1] & 0x0fff_ffff
        and at >= hashed<2>(stored, homes)
        and key[2] == 16 * ((at - hashed<2>(stored, homes)) / 8) + (stored[1] >> 28)
    }
}

spec fn is_in_bucket(key: Key, bucket: Bucket, at: Int, width: KeyWidth, homes: Homes) -> Bool {
  any slot in 0..slots_for(width) {
    stands_for(in_slot(bucket, slot, width), key, at, width, homes)
  }
}

spec fn is_excused(table: KeyTable, key: Key) -> Bool { not is_valid(key) or table.has(key) }

proof fn reads_back(key: Key, at: Int, width: KeyWidth, homes: Homes) {
  require is_valid(key), fits(key, width), 0 <= at - home_of(key, width, homes) < max_probes
  claim stands_for(stored_of(key, width), key, at, width, homes) by { cases width }
}

proof fn found_at(table: KeyTable, key: Key, at: Int) {
  require fits(key, table.width), 0 <= at - home_of(key, table.width, table.homes) < max_probes
  claim if 0 <= at < table.buckets.size
      and is_stored(stored_of(key, table.width), table.buckets[at], table.width) {
    is_excused(table, key)
  }

  if is_valid(key)
      and 0 <= at < table.buckets.size
      and is_stored(stored_of(key, table.width), table.buckets[at], table.width) {
    reads_back(key, at, table.width, table.homes)
  }
}

proof fn adds_one_key(
  before: Bucket,
  after: Bucket,
  slot: Int,
  added: Key,
  at: Int,
  width: KeyWidth,
  homes: Homes,
) {
  require is_valid(added), fits(added, width), 0 <= at - home_of(added, width, homes) < max_probes
  require 0 <= slot < slots_for(width), in_slot(after, slot, width) == stored_of(added, width)
  require every other in 0..slots_for(width) {
    other == slot or in_slot(after, other, width) == in_slot(before, other, width)
  }

  claim every key: Key {
    if is_in_bucket(key, after, at, width, homes) {
      is_in_bucket(key, before, at, width, homes) or key == added
    }
  }
}
