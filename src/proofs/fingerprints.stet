// Shows that `tolerance` is wide enough, and that ties are only trusted where they can be. It
// starts from an estimate that's within one unit, which fingerprints.tests checks.
part of fingerprints

// Whether the float is the nearest to the number, and has about as many digits.
spec fn is_plausible(exact: Distances) -> Bool {
  0 < exact.step < 1 << 100
    and 0 < exact.gap < 1 << 100
    and exact.gap <= 120 * exact.step
    and 2 * exact.error.abs() + Int(exact.is_odd) <= exact.gap
    and (exact.step != exact.gap or exact.error == 0)
    and 1 <= exact.last_digit <= 9
}

spec fn is_within_one(estimate: Int, distance: Int, gap: Int) -> Bool {
  (estimate - 1) * gap < distance * (1 << 25) < (estimate + 1) * gap
}

// At a midpoint of two floats, or a hair below, the estimate may be measured from the upper one.
spec fn is_close(found: Estimate, exact: Distances) -> Bool {
  -half_bit <= found.error < half_bit
    and 0 <= found.step <= 1 << 26
    and (is_within_one(found.step, exact.step, exact.gap)
      or (found.step == 1 << 26 and exact.step >= 2 * exact.gap))
    and is_within_one(
      found.error,
      exact.error - if found.is_odd == exact.is_odd { 0 } else { exact.gap },
      exact.gap,
    )
}

pub proof fn a_trial_is_right_or_unsure(
  found: Estimate,
  number: Word,
  float: Float,
  last_power: u32,
) {
  require last_power == number.exponent + unit_power
  claim if number.distances(float) returns exact
      and is_plausible(exact)
      and is_close(found, exact) {
    trial(found, u32(exact.last_digit), trusts_ties(last_power)) == too_close
      or trial(found, u32(exact.last_digit), trusts_ties(last_power))
        == if exact.is_printed(false) { prints_back } else { 0 }
  }

  if number.distances(float) returns exact and is_plausible(exact) and is_close(found, exact) {
    // The gap is a power of five up to 5^7, or else at most 120 steps of up to 5^4.
    prove not trusts_ties(last_power) or exact.gap <= 1 << 19 by { cases number.exponent }
    tolerance_is_enough(found, exact, trusts_ties(last_power))
  }
}

// A distance that isn't 0 is at least 2^24 / gap, so with a small gap it can't pass for a tie.
proof fn tolerance_is_enough(found: Estimate, exact: Distances, is_trusted: Bool) {
  require is_plausible(exact), is_close(found, exact), exact.gap <= 1 << 19 or not is_trusted

  spec answer = trial(found, u32(exact.last_digit), is_trusted)
  claim answer == too_close or answer == if exact.is_printed(false) { prints_back } else { 0 }

  (step, gap, error, digit) =
    (Int(exact.step), Int(exact.gap), Int(exact.error), Int(exact.last_digit))
  shorter =
    min(found.step * digit - found.error, found.error + found.step * (10 - digit)) - (1 << 24)
  nearer = found.step - 2 * found.error.abs()
  exact_shorter = 2 * min(step * digit - error, error + step * (10 - digit)) - gap
  exact_nearer = step - 2 * error.abs()
  prove exact.is_printed(false)
    == (exact_shorter + Int(exact.is_odd) > 0 and exact_nearer >= digit % 2)

  prove answer == decision(shorter, nearer, found.is_odd, digit % 2 == 1, is_trusted)

  // A step that was cut short is too long to come near a tie.
  if is_within_one(found.step, step, gap) {
    prove (nearer - 3) * gap < exact_nearer * (1 << 25) < (nearer + 3) * gap
    sign_is_known(nearer, 2 * exact_nearer, gap)
    if found.is_odd == exact.is_odd {
      // The error is off by less than 1, and so is each of up to nine steps.
      errors_add_up(found.step, step, -found.error, -error, gap, digit)
      errors_add_up(found.step, step, found.error, error, gap, 10 - digit)
      sign_is_known(shorter, exact_shorter, gap)
    } else {
      // The estimate is from the other float, so the number is at their midpoint.
      prove found.error == -half_bit
    }
  }
}

spec fn decision(
  shorter: Int,
  nearer: Int,
  is_odd: Bool,
  has_odd_digit: Bool,
  is_trusted: Bool,
) -> u32 {
  if not is_trusted and min(shorter.abs(), nearer.abs()) <= tolerance { return too_close }
  is_printed = shorter > (if is_odd { -tolerance } else { tolerance })
    and nearer > (if has_odd_digit { tolerance } else { -tolerance })
  if is_printed { prints_back } else { 0 }
}

proof fn sign_is_known(estimate: Int, distance: Int, gap: Int) {
  require gap > 0, (estimate - 10) * gap < distance * (1 << 24) < (estimate + 10) * gap
  claim (estimate < tolerance or distance > 0) and (estimate > -tolerance or distance < 0)
  claim gap > 1 << 19 or estimate.abs() > tolerance or distance == 0
}

spec fn is_within_ten(estimate: Int, distance: Int, gap: Int) -> Bool {
  (estimate - 10) * gap < distance * (1 << 25) < (estimate + 10) * gap
}

proof fn errors_add_up(
  step: Int,
  exact_step: Int,
  error: Int,
  exact_error: Int,
  gap: Int,
  steps: Int,
) {
  require gap > 0,
    1 <= steps <= 9,
    is_within_one(step, exact_step, gap),
    is_within_one(error, exact_error, gap)
  claim is_within_ten(step * steps + error, exact_step * steps + exact_error, gap)
}
