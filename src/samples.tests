// Generates the text of numbers, favoring the kinds that are hard to get right.
import random { Rng }

// Runs of 0 and 9 make carries, and a 5 makes ties.
fn any_digits(edit rng: Rng, count: Int) -> Text {
  alphabet = ["0123456789", "0123456789", "09", "9", "005"][rng.below(5)]
  var text = ""
  for _ in 0..count { text.push_char(Char(alphabet[rng.below(alphabet.size)])) }
  text
}

pub fn any_number(edit rng: Rng) -> Text {
  count = 1 + rng.below([6, 10, 20, 20, 45][rng.below(5)])
  before = if rng.below(3) == 0 { count } else { rng.below(count + 1) }
  var text = "{["", "", "-", "+"][rng.below(4)]}{any_digits(edit rng, before)}"
  if before < count { text.add(".{any_digits(edit rng, count - before)}") }
  if rng.below(3) == 0 {
    reach = [10, 50, 340][rng.below(3)]
    text.add("e{rng.below(2 * reach) - reach}")
  }

  text
}

pub fn numbers(seed: u64, count: Size) -> List<Text> {
  var rng = random.new(seed)
  List.filled_by(count, _ => any_number(edit rng))
}
