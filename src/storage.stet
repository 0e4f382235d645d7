// The types that a column can be stored in, and what each does to a value.
part proofs/storage

import ./digits { Digits }
import ./exact { Value }
import ./floats { Float, Format }
import ./number { Number }
import ./shapes { Shape, Verdict }

// A type holds every positive number of up to `safe_digits`.
pub table IntegerType | bytes: Int | is_signed: Bool | safe_digits: Int {
  int8                | 1          | true            | 2
  uint8               | 1          | false           | 2
  int16               | 2          | true            | 4
  uint16              | 2          | false           | 4
  int32               | 4          | true            | 9
  uint32              | 4          | false           | 9
  int64               | 8          | true            | 18
  uint64              | 8          | false           | 19
  int128              | 16         | true            | 38
  uint128             | 16         | false           | 38
}

pub type Precision = Int where 1 <= it <= 76

// SQL's decimal: `precision` digits, of which `scale` are after the point.
pub data DecimalType { precision: Precision, scale: Int } where 0 <= scale <= precision

pub type Storage = integer(IntegerType) | decimal(DecimalType) | float(Format)

// What a type holds. Two values become equal just if their slots are.
pub type Slot = exactly(Number) | float(Format, negative: Bool, Float)

// A slot, written in decimal.
pub data Stored { value: Digits, printed: Digits }

pub Storage is Shown {
  fn text(self) -> Text {
    match self {
      :integer(integer) => integer.name
      :decimal(decimal) => "decimal({decimal.precision},{decimal.scale})"
      :float(format) => format.name
    }
  }
}

pub Storage is FromText {
  misfit = "must be a type such as int32, decimal(12,2) or float64"

  fn read(text: Str) -> Storage? {
    if IntegerType.from_name(text) is some(integer) { return :integer(integer) }
    if Format.from_name(text) is some(format) { return :float(format) }
    (first, second) = (try text.strip_prefix("decimal(")?.strip_suffix(")")).cut(',')
    precision = try Precision.of(try first.trim().to_int())
    scale = try (second else "0").trim().to_int()
    if 0 <= scale <= precision { :decimal(DecimalType { precision, scale }) } else { none }
  }
}

pub fn Storage.bytes(self) -> Int {
  match self {
    :integer(integer) => integer.bytes
    :decimal(decimal) => decimal_bytes(decimal.precision)
    :float(format) => format.bytes
  }
}

pub table decimal_bytes(precision: Precision) -> Int {
  1..=9   => 4
  10..=18 => 8
  19..=38 => 16
  else    => 32
}

pub fn Storage.verdict(self, shape: Shape) -> Verdict {
  fits = match self {
    :float(format) => return shape.as_float(format)
    :integer(integer) => integer.holds(shape)
    :decimal(decimal) => decimal.holds(shape)
  }

  if fits { :exact } else { :damaged }
}

// Whether the value is one of the type's own. This doesn't mention shapes.
pub spec fn Storage.has(self, value: Value) -> Bool {
  match self {
    :integer(integer) => integer.has(value)
    :decimal(decimal) => decimal.has(value)
    :float(format) => format.has(value)
  }
}

// Whether it has every positive whole number of up to this many digits.
pub spec fn Storage.has_wholes(self, digits: Int) -> Bool {
  every n in 1..pow10(digits) { @has(Value { negative: false, digits: n, exponent: 0 }) }
}

// A whole number from the type's least to its greatest.
pub spec fn IntegerType.has(self, value: Value) -> Bool {
  range = pow2(8 * @bytes)
  (least, end) = if @is_signed { (-range / 2, range / 2) } else { (0, range) }
  top = if value.negative { -value.top() } else { value.top() }
  value.fits_places(0) and least * value.bottom() <= top < end * value.bottom()
}

// This is SQL's rule.
pub spec fn DecimalType.has(self, value: Value) -> Bool {
  value.fits_places(@scale) and value.is_under(pow10(@precision - @scale))
}

fn IntegerType.holds(self, shape: Shape) -> Bool {
  shape.places == 0
    and (@is_signed or not shape.negative)
    and shape.bits <= 8 * @bytes - Int(@is_signed)
}

pub fn DecimalType.holds(self, shape: Shape) -> Bool {
  shape.places <= @scale and shape.whole_digits <= @precision - @scale
}

// Whether a value of this shape might come back as another number.
pub fn Storage.may_round(self, shape: Shape) -> Bool {
  match self {
    :float(format) => shape.as_float(format) is :misprinted | :damaged
    :integer(_) => shape.places > 0
    :decimal(decimal) => shape.places > decimal.scale
  }
}

// Returns none if the number is out of range, once it's rounded.
pub fn Storage.slot(self, number: Number) -> Slot? {
  value = match self {
    :float(format) => return float_slot(format, number)
    :integer(_) => number.rounded(0)
    :decimal(decimal) => number.rounded(decimal.scale)
  }

  if @verdict(value.shape()) is :damaged { none } else { :exactly(value) }
}

fn float_slot(format: Format, number: Number) -> Slot? {
  (negative, magnitude) = number.to_binary() else return :exactly(number)
  float = (try format.round(magnitude)).float

  // A float has two zeros, which are equal.
  if float.mantissa == 0 { :exactly(Number.from_int(0)) } else { :float(format, negative, float) }
}

pub fn Storage.store(self, number: Number) -> Stored? {
  match try @slot(number) {
    :exactly(value) => Stored { value: value.to_digits(), printed: value.to_digits() }
    :float(format, negative, float) => Stored {
      value: float.to_digits().with_sign(negative),
      printed: format.printed(float).with_sign(negative),
    }
  }
}
