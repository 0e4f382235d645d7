// Checks that one fingerprint means one shape, for every numeral of up to nine digits with up to 23
// places. Each is tried with one sign. It takes about 20 minutes on four cores:
//
//     stet build slow/short_numerals.stet -o tmp/short_numerals && tmp/short_numerals
import parallel
import /src/fingerprints { Fingerprints, unsure }
import /src/grid { Window, margin }
import /src/numerals { Numerals, max_bytes }
import /src/shapes { Shape }
import /src/vectors { Plane, strip_size }
import /src/word { Word }

const end = 1_000_000_000
const all_vectors = strip_size / 16

// What each fingerprint has stood for, and the first cell that disagreed.
data Findings { shapes: List<Shape?> = List.filled(1 << 16, none), clash: Text? = none }

fn Findings.add(edit self, fingerprint: Int, shape: Shape, cell: [u8]) {
  if @shapes[fingerprint] is none { @shapes[fingerprint] = shape }
  if @shapes[fingerprint] != shape and @clash is none { @clash = cell.utf8_lossy() }
}

// Writes digits * 10^-places so that it ends at `stop`, and returns where it begins. Odd hundreds
// are negative, if there's room.
fn write(edit text: Window, stop: Int, digits: Int, places: Int) -> Int {
  var at = stop, left = digits
  while left > 0 or stop - at <= places {
    at -= 1
    if places > 0 and stop - at == places + 1 {
      text[at] = '.'
    } else {
      text[at] = u8('0' + left % 10)
      left /= 10
    }
  }

  if digits / 100 % 2 == 0 or stop - at == max_bytes { return at }
  text[at - 1] = '-'
  at - 1
}

fn check(places: Int) -> Findings {
  var findings = Findings {}, numbers = Box.of(Numerals {}), spans: Plane = [0; strip_size]
  var text = Box.of([u8(0); (1 << 16) + margin]), short: Fingerprints = [0; strip_size]
  var long: Fingerprints = [0; strip_size]
  for first in 0..end by strip_size {
    for lane in 0..strip_size {
      stop = margin + 32 * (lane + 1)
      spans[lane] = grid.span_of(write(edit text, stop, max(first + lane, 1), places), stop)
    }

    // The same cells go through the kernel for short numbers, and then the one for any.
    numbers.read(text, spans, all_vectors, max_bytes, false)
    fingerprints.find(numbers, all_vectors, edit short)
    (numbers.most_digits, numbers.are_whole) = (max_bytes, false)
    fingerprints.find(numbers, all_vectors, edit long)
    for lane, span in spans {
      cell = text[grid.start_of(span)..grid.end_of(span)]
      shape = Shape.of_word(Word.parse(cell) else panic("nine digits fit in a word"))
      if short[lane] != unsure { findings.add(short[lane], shape, cell) }
      if long[lane] != unsure { findings.add(long[lane], shape, cell) }
    }
  }

  findings
}

fn main() -> u8 {
  var all = Findings {}
  for places, found in parallel.filled_by(max_bytes, check) {
    all.clash = all.clash else found.clash
    for fingerprint, shape in found.shapes {
      if shape is some(it) { all.add(fingerprint, it, "a numeral with {places} places") }
    }
  }

  if all.clash is some(cell) {
    Console.print("{cell} has the fingerprint of another shape")
    return 1
  }

  Console.print("each of {all.shapes.count(it => it is not none)} fingerprints has one shape")
  0
}
