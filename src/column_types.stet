// Chooses the type that a column gets in a database's table.
part proofs/column_types

import ./choice { Candidate, Promise, fits, is_tallied, must_hold }
import ./columns { Column }
import ./number { Number }
import ./storage { Storage, held_values_stay_apart, is_judged_by_value, room_is_counted_in_digits }
import ./tally { Group }

// How many more whole digits a type has to hold than its column has.
pub type Room = Int where 1 <= it <= 9, "must be from 1 to 9"

// What the user asks of every column's type.
pub data Demands { candidates: List<Candidate>, promise: Promise, room: Room? }

pub type ColumnType = numeric(Storage) | text(Reason)

// Why a column is text. Each line is that of the first such row.
pub type Reason =
  | no_values
  | not_a_number(line: Int)
  | leading_zeros(line: Int)
  | not_plain(line: Int)
  | no_type_fits

// `is_id` says whether --id names the column.
pub fn choose(column: Column, is_id: Bool, demands: Demands) -> ColumnType {
  require column.checks_plain

  groups = column.tally.groups()
  if groups.is_empty() { return :text(:no_values) }
  if groups.first_where(it => it.shape is none) is some(group) {
    return :text(:not_a_number(group.first.line))
  }

  if column.first_padded is some(cell) { return :text(:leading_zeros(cell.line)) }
  if is_id and column.first_not_plain is some(line) { return :text(:not_plain(line)) }

  digits = digits_to_hold(groups, demands.room)
  allowed = choice.assess(groups, demands.candidates, demands.promise).filter(it => {
    match it.storage {
      :integer(integer) => column.first_not_plain is none and digits <= integer.safe_digits
      :decimal(decimal) => digits <= decimal.precision - decimal.scale
      :float(_) => not is_id and demands.room is none
    }
  })

  if choice.recommend(allowed) is some(best) { :numeric(best) } else { :text(:no_type_fits) }
}

// The type has to hold every positive whole number of up to this many digits.
fn digits_to_hold(groups: [Group], room: Room?) -> Int {
  more = room else return 0
  choice.most(groups, shape => shape.whole_digits) + more
}

pub fn is_not_null(column: Column) -> Bool {
  column.missing == 0 and not column.tally.groups().is_empty()
}
