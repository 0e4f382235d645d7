// Chooses a column's type from its tally.
part proofs/choice

import ./floats { Format }
import ./number { Number }
import ./shapes { Shape, Verdict }
import ./storage {
  DecimalType, IntegerType, Precision, Storage, decimal_bytes, held_values_stay_apart,
  is_judged_by_value,
}
import ./tally { Cell, Group, Tally }

pub type Promise = exact | prints

// A `fitted` candidate is a decimal whose scale is chosen for each column.
pub type Candidate = given(Storage) | fitted(Precision)

// `breach` is the first cell for which the type breaks the promise.
pub data Assessment { storage: Storage, breach: Cell? }

// The most digits that a decimal holds in 32, 64, 128 and 256 bits.
const full_precisions: List<Precision> = [9, 18, 38, 76]

// The candidates that a name on the command line stands for.
pub data Candidates { name: Text, members: List<Candidate> }

pub Candidates is Shown, FromText {
  misfit = "must be int, uint, decimal, float, or a type such as int32 or decimal(12,2)"

  fn text(self) -> Text { @name }

  fn read(name: Str) -> Candidates? {
    if Storage.read(name) is some(given) { return Candidates { name, members: [:given(given)] } }
    members = all_candidates().filter(candidate => candidate.is_among(name))
    if members.is_empty() { none } else { Candidates { name, members } }
  }
}

fn Candidate.is_among(self, name: Str) -> Bool {
  match self {
    :given(given) => "{given}" == "{name}{8 * given.bytes()}"
    :fitted(precision) => name == "decimal" or name == "decimal{8 * decimal_bytes(precision)}"
  }
}

// Lists each candidate once, in the order that they were named. With no names, it lists them all.
pub fn candidates(named: [Candidates]) -> List<Candidate> {
  if named.is_empty() { all_candidates() } else { Set.of(named.flat_map(it => it.members)).keys() }
}

fn all_candidates() -> List<Candidate> {
  IntegerType.all.map(integer => Candidate.given(:integer(integer)))
    + full_precisions.map(precision => Candidate.fitted(precision))
    + Format.all.map(format => Candidate.given(:float(format)))
}

table keeps(promise: Promise, verdict: Verdict) -> Bool {
  _       | :exact       => true
  :exact  | :misprinted  => true
  :prints | :prints_back => true
  _       | _            => false
}

pub fn verdict_on(storage: Storage, group: Group) -> Verdict {
  if group.shape is some(shape) { storage.verdict(shape) } else { :damaged }
}

// This restates `keeps` and `verdict_on`, so that a slip in them can't also change the claims.
spec fn suits(storage: Storage, group: Group, promise: Promise) -> Bool {
  shape = group.shape else return false
  match promise {
    :exact => storage.verdict(shape) is :exact | :misprinted
    :prints => storage.verdict(shape) is :exact | :prints_back
  }
}

pub spec fn fits(storage: Storage, groups: [Group], promise: Promise) -> Bool {
  every group in groups { suits(storage, group, promise) }
}

// A type is rejected just if it doesn't fit, and then by the first group that breaks it.
spec fn is_justified(assessment: Assessment, groups: [Group], promise: Promise) -> Bool {
  cell = assessment.breach else return fits(assessment.storage, groups, promise)
  any at in 0..groups.size {
    groups[at].first == cell
      and not suits(assessment.storage, groups[at], promise)
      and every i in 0..at { suits(assessment.storage, groups[i], promise) }
  }
}

// Assesses the candidates' types, smallest first. Those of one size keep their order.
pub fn assess(groups: [Group], candidates: [Candidate], promise: Promise) -> List<Assessment> {
  claim every it in result { is_justified(it, groups, promise) }
  claim every it in result {
    any candidate in candidates { it.storage == candidate.resolve(groups) }
  }

  claim every candidate in candidates {
    any it in result { it.storage == candidate.resolve(groups) }
  }

  claim every j in 0..result.size {
    every i in 0..j { result[i].storage.bytes() <= result[j].storage.bytes() }
  }

  // No type is shown twice.
  claim every j in 0..result.size {
    every i in 0..j { result[i].storage != result[j].storage }
  }

  by_size(groups, candidates)
    .map(at => assess_type(groups, candidates[at].resolve(groups), promise))
}

// Returns the position of the first candidate that comes to each type, in order of size and then of
// position.
fn by_size(groups: [Group], candidates: [Candidate]) -> List<Int> {
  claim every at in result { 0 <= at < candidates.size }
  claim every at in 0..candidates.size {
    result.has(at) == every i in 0..at {
      candidates[i].resolve(groups) != candidates[at].resolve(groups)
    }
  }

  claim every candidate in candidates {
    any at in result { candidates[at].resolve(groups) == candidate.resolve(groups) }
  }

  claim every j in 0..result.size {
    every i in 0..j {
      (candidates[result[i]].resolve(groups).bytes(), result[i])
        < (candidates[result[j]].resolve(groups).bytes(), result[j])
    }
  }

  types = candidates.map(candidate => candidate.resolve(groups))
  List
    .filled_by(types.size, at => at)
    .filter(at => not types[..at].has(types[at]))
    .sorted_by(at => (types[at].bytes(), at))
}

pub fn recommend(assessments: [Assessment]) -> Storage? {
  assessments.first_where(assessment => assessment.breach is none)?.storage
}

// Returns the first cell that the type holds exactly, but prints as another number.
pub fn first_misprint(groups: [Group], storage: Storage) -> Cell? {
  groups.first_where(group => verdict_on(storage, group) is :misprinted)?.first
}

fn assess_type(groups: [Group], storage: Storage, promise: Promise) -> Assessment {
  claim result.storage == storage and is_justified(result, groups, promise)

  breach = groups.first_where(group => not keeps(promise, verdict_on(storage, group)))?.first
  Assessment { storage, breach }
}

pub fn Candidate.resolve(self, groups: [Group]) -> Storage {
  match self {
    :given(storage) => storage
    :fitted(precision) => :decimal(fit_decimal(groups, precision))
  }
}

// If no scale holds every value, this leaves room for the largest, so that values are rounded
// before any is out of range.
fn fit_decimal(groups: [Group], precision: Precision) -> DecimalType {
  claim result.precision == precision
  claim every other: DecimalType, promise: Promise {
    if other.precision == precision and fits(:decimal(other), groups, promise) {
      fits(:decimal(result), groups, promise) and result.scale <= other.scale
    }
  }

  whole_digits = most(groups, shape => shape.whole_digits)
  places = most(groups, shape => shape.places)
  DecimalType { precision, scale: min(places, max(precision - whole_digits, 0)) }
}

pub inline fn most(groups: [Group], measure: pure fn(Shape) -> u8) -> Int {
  claim every group in groups {
    if group.shape is some(shape) { measure(shape) <= result }
  }

  claim result == 0
    or any group in groups { group.shape is some(shape) and measure(shape) == result }

  var largest = u8(0)
  for group in groups {
    if group.shape is some(shape) { largest = max(largest, measure(shape)) }
  }

  largest
}
