// Reads numbers that may have commas between their thousands.
import ./number { Number }

// Whether a number's whole part may be written in groups, as in 1,234.50.
pub type Grouping = ungrouped | thousands

const digit = ascii_set("0123456789")

// Returns none if the cell isn't a number.
pub inline fn Grouping.parse(self, text: [u8]) -> Number? {
  if self is :thousands and text.has(',') { parse_grouped(text) } else { Number.parse(text) }
}

fn parse_grouped(text: [u8]) -> Number? {
  if not is_grouped(text) { return none }
  Number.parse(text.filter(byte => byte != ','))
}

// Whether the whole part is in groups, and has all the commas.
fn is_grouped(text: [u8]) -> Bool {
  start = Int(text.first() is some('-' | '+'))
  var at = text.skip(start, digit)
  if not (1 <= at - start <= 3) or text[start] == '0' { return false }

  while text.get(at) == ',' {
    if text.skip(at + 1, digit) != at + 4 { return false }
    at += 4
  }

  not text[at..].has(',')
}
