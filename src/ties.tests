// Finds decimals for which it's a close call whether a float prints them back. Random ones are that
// close about once in a million.
import random { Rng }
import ./floats { Format }
import ./word { Distances, Word }

// Decimals that are `stride` half digits apart, and `offset` past a multiple of that, are searched
// for one that's `target` half bits past a float.
table Tie                   | stride: Int | offset: Int | target: Int {
  shorter_one_on_a_midpoint | 20          | 0           | 1
  float_between_two         | 2           | 1           | 0
  on_a_midpoint             | 2           | 0           | 1
  on_a_float                | 2           | 0           | 0
}

// Returns the digits of some neighbors, whose last digit is worth 10^exponent. They're as close to
// a tie as such decimals get, or else miss it by less than 2^-18 of the float's last bit.
pub fn near_a_tie(edit rng: Rng, format: Format, exponent: Int) -> List<Int> {
  least = 10.pow(format.safe_digits + rng.below(format.max_digits - format.safe_digits))
  start = 10 * ((least + rng.below(8 * least)) / 10) + 1
  Distances { step, gap, .. } = distances(format, start, exponent) else return []

  tie = Tie.all[rng.below(Tie.all.size)]
  (first, modulus) = (2 * start / tie.stride, 2 * gap)
  miss =
    [-1, 1][rng.below(2)] * max(modulus >> (18 + rng.below([10, 50][rng.below(2)])), rng.below(2))
  wanted = tie.target * gap + miss - (first * tie.stride + tie.offset) * (step % modulus)
  later = closest_multiple(tie.stride * step, wanted, modulus, start / tie.stride / 8)
  middle = (first + later) * tie.stride / 2
  if tie.stride == 2 { [middle, middle + 1] } else { List.filled_by(19, at => middle - 9 + at) }
}

fn distances(format: Format, digits: Int, exponent: Int) -> Distances? {
  number = try Word.parse("{digits}e{exponent}")
  float = (try format.round(number.to_binary())).float
  if format.is_normal(float) { number.distances(float) } else { none }
}

// Returns a count, of at most a few times `limit` either way, for which count * step is close to
// `wanted`, give or take a multiple of the modulus. Each round of Euclid's algorithm gives a longer
// stride that moves the product less.
fn closest_multiple(step: i128, wanted: i128, modulus: i128, limit: Int) -> Int {
  var (stride, move) = (i128(1), step % modulus), (last_stride, last_move) = (i128(0), modulus)
  var count: i128 = 0, left = wanted.floor_mod(modulus)
  while move != 0 {
    times = (2 * left + move).floor_div(2 * move)
    if (times * stride).abs() > limit { break }
    (count, left) = (count + times * stride, left - times * move)
    (stride, move, last_stride, last_move) =
      (last_stride - last_move / move * stride, last_move % move, stride, move)
  }

  Int(count)
}

test "the search comes far closer than chance would" {
  var rng = random.new(1), close_calls = 0
  for _ in 0..100 {
    close_calls += Int(near_a_tie(edit rng, :float64, -20).any(digits => {
      exact = distances(:float64, digits, -20) else return false
      miss = (2 * exact.error.abs() - exact.step).abs()
      0 < miss < exact.gap >> 21
    }))
  }

  expect close_calls >= 5
}
