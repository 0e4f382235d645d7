// Sixteen cells are worked on side by side, each in a lane of a vector.

pub type Lanes = [u32; 16]

// How many of a column's cells are gathered at once.
pub const strip_size = 512

// A number for each of those cells.
pub type Plane = [u32; strip_size]

// A bit for each of them, with a number for each vector.
pub type Marks = [u16; strip_size / 16]

// How many vectors it takes to hold a strip's cells.
pub type Vectors = Int where 0 <= it <= strip_size / 16

pub inline fn lanes(value: fn(Int) -> u32) -> Lanes {
  var row = [u32(0); 16]
  for k in 0..16 { row[k] = value(k) }
  row
}

pub inline fn load(plane: Plane, vector: Int) -> Lanes { lanes(k => plane[16 * vector + k]) }

pub inline fn store(edit plane: Plane, vector: Int, row: Lanes) {
  for k in 0..16 { plane[16 * vector + k] = row[k] }
}

pub inline fn largest(row: Lanes) -> u32 {
  var most: u32 = 0
  for k in 0..16 { most = max(most, row[k]) }
  most
}

pub inline fn union(row: Lanes) -> u32 {
  var bits: u32 = 0
  for k in 0..16 { bits |= row[k] }
  bits
}

// The same vector, as bytes.
pub type LaneBytes = [u8; 64]

pub inline fn bytes(value: fn(Int) -> u8) -> LaneBytes {
  var row = [u8(0); 64]
  for k in 0..64 { row[k] = value(k) }
  row
}

pub inline fn to_bytes(row: Lanes) -> LaneBytes {
  var bytes_of_row = [u8(0); 64]
  for k in 0..16 { bytes_of_row.store_le32(4 * k, row[k]) }
  bytes_of_row
}

pub inline fn to_lanes(row: LaneBytes) -> Lanes { lanes(k => row.load_le32(4 * k)) }

// A table has an entry for every value that five bits can have.
pub type LookupTable = [u32; 32]

pub fn table_of(entry: fn(Int) -> u32) -> LookupTable {
  var entries = [u32(0); 32]
  for at in 0..32 { entries[at] = entry(at) }
  entries
}

pub inline fn look_up(entries: LookupTable, index: Lanes) -> Lanes {
  lanes(k => entries[Int(index[k] & 31)])
}
