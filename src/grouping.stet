// Reads numbers that may have commas between their thousands.
import ./exact { Value }
import ./notation { end_of_digits, has_proper_commas, without_commas, written }
import ./number { Number }
import ./storage { Storage }

// Whether a number's whole part may be written in groups, as in 1,234.50.
pub type Grouping = ungrouped | thousands

const digit = ascii_set("0123456789")

spec fn Grouping.value_of(self, text: [u8]) -> Value? {
  match self {
    :ungrouped => written(text)
    :thousands => if has_proper_commas(text) { written(without_commas(text)) } else { none }
  }
}

// Returns none if the cell isn't a number.
pub inline fn Grouping.parse(self, text: [u8]) -> Number? {
  claim if result is some(number) {
    @value_of(text) == number.value()
  } else {
    @value_of(text) is none
  }

  if self is :thousands and text.has(',') { parse_grouped(text) } else { Number.parse(text) }
}

fn parse_grouped(text: [u8]) -> Number? {
  proved require text.has(',')

  if not is_grouped(text) { return none }
  Number.parse(text.filter(byte => byte != ','))
}

// Whether the whole part is in groups, and has all the commas.
fn is_grouped(text: [u8]) -> Bool {
  proved require text.has(',')
  claim result == has_proper_commas(text)

  start = Int(text.first() is some('-' | '+'))
  var at = text.skip(start, digit)
  if not (1 <= at - start <= 3) or text[start] == '0' { return false }

  while text.get(at) == ',' {
    invariant start < at <= text.size and not (text.get(at) is some('0'..='9'))
    invariant every i in start..at {
      '0' <= text[i] <= '9' or (text[i] == ',' and end_of_digits(text, i + 1) == i + 4)
    }

    if text.skip(at + 1, digit) != at + 4 { return false }
    at += 4
  }

  not text[at..].has(',')
}

// Commas never change what a number is read as, and so what any type does with it.
pub proof fn commas_change_no_verdict(grouped: [u8], ungrouped: [u8], storage: Storage) {
  require has_proper_commas(grouped), ungrouped == without_commas(grouped)
  claim Grouping.thousands.parse(grouped) == Grouping.ungrouped.parse(ungrouped)
  claim if Grouping.thousands.parse(grouped) is some(a)
      and Grouping.ungrouped.parse(ungrouped) is some(b) {
    storage.verdict(a.shape()) == storage.verdict(b.shape())
  }
}

// Nobody who writes 1,234 for a little over one has it read as 1234, unless they ask for that.
pub proof fn commas_have_to_be_asked_for(text: [u8]) {
  require text.has(',')
  claim Grouping.ungrouped.parse(text) is none
}
