// What's remembered of a column: how many cells had each shape, and the first that did.
import ./shapes { Shape }

pub data Cell { line: Int, text: List<u8> }

// The shape is none for cells that aren't numbers.
pub data Group { shape: Shape?, count: Int, first: Cell }

pub type Tally { by_shape: Map<Int, Group> = Map() }
  claim every key, group in @by_shape { key == key_of(group.shape) }

pub fn Tally.new() -> Tally {
  claim every shape: Shape? {
    result.first_with(shape) is none and result.count_with(shape) == 0
  }

  Tally {}
}

pub spec fn Tally.first_with(self, shape: Shape?) -> Cell? { @by_shape.get(key_of(shape))?.first }

pub spec fn Tally.count_with(self, shape: Shape?) -> Int {
  @by_shape.get(key_of(shape))?.count else 0
}

// Whether `moved` is the same cell, this many lines further down.
pub spec fn is_moved(moved: Cell?, cell: Cell?, lines: Int) -> Bool {
  before = cell else return moved is none
  moved is some(after) and after.text == before.text and after.line == before.line + lines
}

pub inline fn Tally.add(edit self, shape: Shape?, line: Int, text: [u8]) {
  // The cell's shape is remembered, no other is forgotten, and no cell is made up.
  claim @first_with(shape) == ((old self).first_with(shape) else Cell { line, text })
  claim every other: Shape? {
    if other != shape { @first_with(other) == (old self).first_with(other) }
  }

  claim every other: Shape? {
    @count_with(other) == (old self).count_with(other) + Int(other == shape)
  }

  edit group = @by_shape.get_or_insert_by(key_of(shape), () => {
    Group { shape, count: 0, first: Cell { line, text } }
  })

  group.count += 1
}

// Counts more cells of a shape that has been added already.
pub fn Tally.add_repeats(edit self, shape: Shape?, count: Int) {
  claim every other: Shape? { @first_with(other) == (old self).first_with(other) }
  claim every other: Shape? {
    @count_with(other) == (old self).count_with(other) + if other == shape { count } else { 0 }
  }

  edit group = @by_shape.get(key_of(shape)) else panic("a repeat comes after its first cell")
  group.count += count
}

// Adds to the number of every line.
pub fn Tally.move_down(edit self, lines: Int) {
  claim every shape: Shape? {
    is_moved(@first_with(shape), (old self).first_with(shape), lines)
  }

  claim every shape: Shape? { @count_with(shape) == (old self).count_with(shape) }

  for _, edit group in @by_shape { group.first.line += lines }
}

// Adds the tally of the cells that come next.
pub fn Tally.append(edit self, later: Tally) {
  claim every shape: Shape? {
    @first_with(shape) == ((old self).first_with(shape) else later.first_with(shape))
  }

  claim every shape: Shape? {
    @count_with(shape) == (old self).count_with(shape) + later.count_with(shape)
  }

  for key, group in later.by_shape {
    invariant every k: Int {
      (@by_shape.get(k)?.count else 0)
        == ((old @by_shape).get(k)?.count else 0)
          + if _rest.has(k) { 0 } else { later.by_shape.get(k)?.count else 0 }
    }

    invariant every k: Int {
      @by_shape.get(k)?.first
        == ((old @by_shape).get(k)?.first
          else if _rest.has(k) { none } else { later.by_shape.get(k)?.first })
    }

    @by_shape.get_or_insert_by(key, () => Group { ..group, count: 0 }).count += group.count
  }
}

// The groups are in the order of their first cells.
pub fn Tally.groups(self) -> List<Group> {
  claim every group in result {
    @first_with(group.shape) == group.first and @count_with(group.shape) == group.count
  }

  claim every shape: Shape? {
    if @first_with(shape) is not none {
      any group in result { group.shape == shape }
    }
  }

  claim every j in 0..result.size {
    every i in 0..j {
      result[i].shape != result[j].shape and result[i].first.line <= result[j].first.line
    }
  }

  var groups = @by_shape.values()
  groups.sort_by_int(group => group.first.line)
  groups
}

// A number hashes several times as fast as a record does.
inline fn key_of(cell_shape: Shape?) -> Int {
  shape = cell_shape else return -1
  floats = 16 * Int(shape.as_floats[0]) + 4 * Int(shape.as_floats[1]) + Int(shape.as_floats[2])
  counts = 65_536 * Int(shape.bits) + 256 * Int(shape.whole_digits) + Int(shape.places)
  128 * counts + 64 * Int(shape.negative) + floats
}

pub proof fn shapes_have_different_keys(a: Shape?, b: Shape?) {
  claim (key_of(a) == key_of(b)) == (a == b)
}
