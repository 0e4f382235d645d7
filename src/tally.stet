// What's remembered of a column: how many cells had each shape, and the first that did.
import ./shapes { Shape }

pub data Cell { line: Int, text: List<u8> }

// The shape is none for cells that aren't numbers.
pub data Group { shape: Shape?, count: Int, first: Cell }

pub type Tally { by_shape: Map<Shape?, Group> = Map() }

pub fn Tally.new() -> Tally { Tally {} }

pub fn Tally.add(edit self, shape: Shape?, line: Int, text: [u8]) {
  edit group = @by_shape.get_or_insert_by(shape, () => {
    Group { shape, count: 0, first: Cell { line, text } }
  })

  group.count += 1
}

// Adds the tally of the cells that come next.
pub fn Tally.append(edit self, later: Tally) {
  for shape, group in later.by_shape {
    @by_shape.get_or_insert_by(shape, () => Group { ..group, count: 0 }).count += group.count
  }
}

// The groups are in the order of their first cells.
pub fn Tally.groups(self) -> List<Group> { @by_shape.values() }
