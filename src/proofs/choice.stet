// What a recommendation promises.
part of choice

pub proof fn recommends_the_smallest_fit(groups: [Group], offered: [Candidate], promise: Promise) {
  claim if recommend(assess(groups, offered, promise)) is some(best) {
    fits(best, groups, promise) and any candidate in offered { best == candidate.resolve(groups) }
  }

  claim every candidate in offered {
    if fits(candidate.resolve(groups), groups, promise) {
      recommend(assess(groups, offered, promise)) is some(best)
        and best.bytes() <= candidate.resolve(groups).bytes()
    }
  }
}

// The types that a candidate stands for. This doesn't use `resolve`, which picks one of them.
pub spec fn Candidate.allows(self, storage: Storage) -> Bool {
  match self {
    :given(given) => storage == given
    :fitted(precision) => storage is :decimal(decimal) and decimal.precision == precision
  }
}

// Nobody is told to use a type that they didn't offer, or a larger one than some scale would allow.
pub proof fn no_scale_is_overlooked(
  groups: [Group],
  offered: [Candidate],
  promise: Promise,
  storage: Storage,
) {
  claim every it in assess(groups, offered, promise) {
    any candidate in offered { candidate.allows(it.storage) }
  }

  claim every candidate in offered {
    if candidate.allows(storage) and fits(storage, groups, promise) {
      (any it in assess(groups, offered, promise) {
        candidate.allows(it.storage) and it.breach is none
      })
        and recommend(assess(groups, offered, promise)) is some(best)
        and best.bytes() <= storage.bytes()
    }
  }
}

pub proof fn the_first_named_wins_a_tie(groups: [Group], offered: [Candidate], promise: Promise) {
  claim if recommend(assess(groups, offered, promise)) is some(best) {
    any at in 0..offered.size {
      offered[at].resolve(groups) == best and every i in 0..at {
        offered[i].resolve(groups).bytes() != best.bytes()
          or not fits(offered[i].resolve(groups), groups, promise)
      }
    }
  }

  order = by_size(groups, offered)
  assessments = assess(groups, offered, promise)
  prove assessments.size == order.size
  prove every k in 0..order.size { assessments[k].storage == offered[order[k]].resolve(groups) }
  if assessments.find_where(it => it.breach is none) is some(winner) {
    best = offered[order[winner]].resolve(groups)
    prove every k in 0..winner { not fits(offered[order[k]].resolve(groups), groups, promise) }
    prove every i in 0..order[winner] {
      offered[i].resolve(groups).bytes() != best.bytes()
        or not fits(offered[i].resolve(groups), groups, promise)
    }
  }
}

// No cell that breaks a type is on an earlier line than the one that's shown.
pub proof fn cites_the_earliest_breach(column: Tally, offered: [Candidate], promise: Promise) {
  claim every it in assess(column.groups(), offered, promise) {
    every group in column.groups() {
      suits(it.storage, group, promise)
        or (it.breach is some(cell) and cell.line <= group.first.line)
    }
  }
}

// Whichever promise a type was chosen for, a misprint is found just if some cell wouldn't print
// back, and it's the earliest such cell.
pub proof fn no_misprint_is_silent(column: Tally, chosen: Storage, promise: Promise) {
  require fits(chosen, column.groups(), promise)
  claim (first_misprint(column.groups(), chosen) is none) == fits(chosen, column.groups(), :prints)
  claim if first_misprint(column.groups(), chosen) is some(cell) {
    (any group in column.groups() { group.first == cell and not suits(chosen, group, :prints) })
      and every group in column.groups() {
        suits(chosen, group, :prints) or cell.line <= group.first.line
      }
  }
}

// The rest speak of values, and of which values a type has, with no verdicts in between.

pub spec fn is_tallied(number: Number, column: Tally) -> Bool {
  number.shape() returns _ and column.first_with(number.shape()) is not none
}

// Only a float can keep the `prints` promise without holding a value exactly.
pub spec fn must_hold(storage: Storage, promise: Promise) -> Bool {
  promise is :exact or storage is not :float(_)
}

pub proof fn the_recommended_type_has_every_value(
  column: Tally,
  offered: [Candidate],
  promise: Promise,
  number: Number,
) {
  require is_tallied(number, column)
  claim if recommend(assess(column.groups(), offered, promise)) is some(best)
      and must_hold(best, promise) {
    best.has(number.value())
  }

  recommends_the_smallest_fit(column.groups(), offered, promise)
  if recommend(assess(column.groups(), offered, promise)) is some(best) {
    is_judged_by_value(best, number)
  }
}

// If each shape was tallied with a cell that has it, a rejected type's cell has a value that the
// type doesn't, or isn't a number.
pub proof fn a_rejected_type_lacks_the_cited_value(
  groups: [Group],
  offered: [Candidate],
  promise: Promise,
  number: Number,
) {
  claim every it in assess(groups, offered, promise) {
    if it.breach is some(cell)
        and must_hold(it.storage, promise)
        and number.shape() returns shape
        and (every group in groups { group.first != cell or group.shape == shape }) {
      not it.storage.has(number.value())
    }
  } by {
    is_judged_by_value(it.storage, number)
  }
}

pub proof fn the_recommended_type_merges_no_values(
  column: Tally,
  offered: [Candidate],
  promise: Promise,
  a: Number,
  b: Number,
) {
  require is_tallied(a, column), is_tallied(b, column)
  claim if recommend(assess(column.groups(), offered, promise)) is some(best)
      and must_hold(best, promise)
      and best.slot(a) returns first
      and best.slot(b) returns second {
    first is not none and (first != second or a.value().equals(b.value()))
  }

  recommends_the_smallest_fit(column.groups(), offered, promise)
  if recommend(assess(column.groups(), offered, promise)) is some(best)
      and must_hold(best, promise) {
    held_values_stay_apart(best, a, b)
  }
}
