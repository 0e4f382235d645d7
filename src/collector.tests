import ./columns { Column, append_all }
import ./entries { Entry }
import ./filter { Filter }
import ./samples { keys_of }

// Reads some rows as a core does, with their lines counting from 0.
fn piece_of(values: [Int]) -> Column {
  var keys = keys_of(List.filled_by(values.size, line => Entry(values[line], 0, line)))
  var seen = Identifiers()
  sift(0, edit keys, edit seen, can_reread: false)
  seen.pack()
  Column { tracking: :on, identifiers: seen }
}

test "repeats don't pile up once the filter has given up" with Seen = Filter() {
  set_time_limit(120s)
  (size, different) = (30_000, 10)
  var total = [Column(:on)], pieces = List<Column>()
  for at in 0..different {
    pieces.push(piece_of(List.filled_by(size, row => at * size + row)))
    append_all(edit total, [pieces[at]], at * size)
  }

  // The filter now lets every repeat through, so each piece would be read just as before.
  expect Seen.is_full(0) and piece_of([0, 1, 2]).identifiers?.kept() == 3
  for at in different..7 * different {
    append_all(edit total, [pieces[at % different]], at * size)
    expect total[0].identifiers is some(seen) and seen.kept() < 1 << 20
  }

  expect total[0].take_identifiers()?.count() == size * different
}
