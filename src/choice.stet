// Chooses a column's type from its tally.
import ./floats { Format }
import ./shapes { Verdict }
import ./storage { DecimalType, IntegerType, Precision, Storage, decimal_bytes }
import ./tally { Cell, Group }

pub type Promise = exact | prints

// A `fitted` candidate is a decimal whose scale is chosen for each column.
pub type Candidate = given(Storage) | fitted(Precision)

// `breach` is the first cell for which the type breaks the promise.
pub data Assessment { storage: Storage, breach: Cell? }

// The most digits that a decimal holds in 32, 64, 128 and 256 bits.
const full_precisions: List<Precision> = [9, 18, 38, 76]

// The candidates that a name on the command line stands for.
pub data Candidates { name: Text, members: List<Candidate> }

pub Candidates is Shown, FromText {
  misfit = "must be int, uint, decimal, float, or a type such as int32 or decimal(12,2)"

  fn text(self) -> Text { @name }

  fn read(name: Str) -> Candidates? {
    if Storage.read(name) is some(given) { return Candidates { name, members: [:given(given)] } }
    members = all_candidates().filter(candidate => candidate.is_among(name))
    if members.is_empty() { none } else { Candidates { name, members } }
  }
}

fn Candidate.is_among(self, name: Str) -> Bool {
  match self {
    :given(given) => "{given}" == "{name}{8 * given.bytes()}"
    :fitted(precision) => name == "decimal" or name == "decimal{8 * decimal_bytes(precision)}"
  }
}

// Lists each candidate once, in the order that they were named. With no names, it lists them all.
pub fn candidates(named: [Candidates]) -> List<Candidate> {
  if named.is_empty() { all_candidates() } else { Set.of(named.flat_map(it => it.members)).keys() }
}

fn all_candidates() -> List<Candidate> {
  IntegerType.all.map(integer => Candidate.given(:integer(integer)))
    + full_precisions.map(precision => Candidate.fitted(precision))
    + Format.all.map(format => Candidate.given(:float(format)))
}

table keeps(promise: Promise, verdict: Verdict) -> Bool {
  _       | :exact       => true
  :exact  | :misprinted  => true
  :prints | :prints_back => true
  _       | _            => false
}

pub fn verdict_on(storage: Storage, group: Group) -> Verdict {
  if group.shape is some(shape) { storage.verdict(shape) } else { :damaged }
}

// Assesses the candidates, smallest first. Those of one size keep their order.
pub fn assess(groups: [Group], candidates: [Candidate], promise: Promise) -> List<Assessment> {
  var types = candidates.map(candidate => candidate.resolve(groups))
  types.sort_by_int(storage => storage.bytes())
  types.map(storage => Assessment { storage, breach: first_breach(groups, storage, promise) })
}

pub fn recommend(assessments: [Assessment]) -> Storage? {
  assessments.first_where(assessment => assessment.breach is none)?.storage
}

fn first_breach(groups: [Group], storage: Storage, promise: Promise) -> Cell? {
  groups.first_where(group => not keeps(promise, verdict_on(storage, group)))?.first
}

fn Candidate.resolve(self, groups: [Group]) -> Storage {
  match self {
    :given(storage) => storage
    :fitted(precision) => :decimal(fit_decimal(groups, precision))
  }
}

// If no scale holds every value, this leaves room for the largest, so that values are rounded
// before any is out of range.
fn fit_decimal(groups: [Group], precision: Precision) -> DecimalType {
  var whole_digits = u8(0), places = u8(0)
  for group in groups {
    shape = group.shape else continue
    whole_digits = max(whole_digits, shape.whole_digits)
    places = max(places, shape.places)
  }

  DecimalType { precision, scale: min(Int(places), max(precision - whole_digits, 0)) }
}
