// What a column's type in a table promises.
part of column_types

// Whether it holds every positive whole number with `room` more digits than any value has.
spec fn has_room(storage: Storage, groups: [Group], room: Int) -> Bool {
  every group in groups {
    if group.shape is some(shape) { storage.has_wholes(shape.whole_digits + room) }
  }
}

proof fn room_is_measured(storage: Storage, groups: [Group], room: Room) {
  require not groups.is_empty(), every group in groups { group.shape is not none }
  claim if digits_to_hold(groups, room) returns digits {
    (if storage is :integer(integer) {
      has_room(storage, groups, room) == (digits <= integer.safe_digits)
    })
      and (if storage is :decimal(decimal) {
        has_room(storage, groups, room) == (digits <= decimal.precision - decimal.scale)
      })
  }

  prove every digits in 1..300 {
    (if storage is :integer(integer) {
      storage.has_wholes(digits) == (digits <= integer.safe_digits)
    })
      and (if storage is :decimal(decimal) {
        storage.has_wholes(digits) == (digits <= decimal.precision - decimal.scale)
      })
  } by {
    room_is_counted_in_digits(storage, digits)
  }
}

// These are all the rules for a numeric column, apart from being the smallest.
spec fn is_acceptable(storage: Storage, column: Column, is_id: Bool, demands: Demands) -> Bool {
  groups = column.tally.groups()
  not groups.is_empty()
    and (any candidate in demands.candidates { candidate.allows(storage) })
    and fits(storage, groups, demands.promise)
    and column.first_padded is none
    and (if is_id or storage is :integer(_) { column.first_not_plain is none })
    and (if is_id { storage is not :float(_) })
    and (if demands.room is some(room) {
      storage is not :float(_) and has_room(storage, groups, room)
    })
}

pub proof fn a_numeric_type_is_acceptable(column: Column, is_id: Bool, demands: Demands) {
  require column.checks_plain
  claim if choose(column, is_id, demands) returns :numeric(best) {
    is_acceptable(best, column, is_id, demands)
  }

  groups = column.tally.groups()
  if choose(column, is_id, demands) returns :numeric(best) and demands.room is some(room) {
    room_is_measured(best, groups, room)
  }
}

// So a column is only text if no type is acceptable.
pub proof fn no_smaller_type_is_acceptable(
  column: Column,
  is_id: Bool,
  demands: Demands,
  other: Storage,
) {
  require column.checks_plain, is_acceptable(other, column, is_id, demands)
  claim if choose(column, is_id, demands) returns chosen {
    chosen is :numeric(best) and best.bytes() <= other.bytes()
  }

  groups = column.tally.groups()
  at = demands.candidates.find_where(it => it.allows(other)) else return
  fitted = demands.candidates[at].resolve(groups)
  prove fits(fitted, groups, demands.promise) and fitted.bytes() == other.bytes()
  prove any it in choice.assess(groups, demands.candidates, demands.promise) {
    it.storage == fitted and it.breach is none
  }

  if demands.room is some(room) { room_is_measured(other, groups, room) }
}

// This speaks of values, and of which values a type has, with no verdicts in between.
pub proof fn a_numeric_column_loses_no_value(
  column: Column,
  is_id: Bool,
  demands: Demands,
  a: Number,
  b: Number,
) {
  require column.checks_plain, is_tallied(a, column.tally), is_tallied(b, column.tally)
  claim if choose(column, is_id, demands) returns :numeric(best)
      and (is_id or must_hold(best, demands.promise))
      and best.slot(a) returns first
      and best.slot(b) returns second {
    best.has(a.value()) and first is not none and (first != second or a.value().equals(b.value()))
  }

  a_numeric_type_is_acceptable(column, is_id, demands)
  if choose(column, is_id, demands) returns :numeric(best) and must_hold(best, demands.promise) {
    is_judged_by_value(best, a)
    held_values_stay_apart(best, a, b)
  }
}
