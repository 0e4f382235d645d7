// Which cells the user wants judged.
import ./input { Name }

pub data UnknownColumn { name: Text }

pub data Selection { is_wanted: List<Bool>, nulls: List<Text> }

// With no `wanted` names, every column is wanted.
pub fn Selection.new(names: [Name], wanted: [Text], nulls: [Text]) -> Selection {
  is_wanted = if wanted.is_empty() { names.map(_ => true) } else { marks(names, wanted) }
  Selection { is_wanted, nulls: trimmed(nulls) }
}

// Says for each of the names whether it's among the chosen.
pub fn marks(names: [Name], chosen: [Text]) -> List<Bool> {
  (sought, decoded) = (trimmed(chosen), names.map(name => name.utf8_lossy()))
  if sought.first_where(it => not decoded.has(it)) is some(name) { fail UnknownColumn { name } }
  decoded.map(name => sought.has(name))
}

// Cells and names are trimmed as they're read, so what they're compared with has to be.
fn trimmed(texts: [Text]) -> List<Text> { texts.map(text => "{text.trim()}") }

pub inline fn Selection.is_missing(self, text: [u8]) -> Bool {
  text.is_empty() or @nulls.any(null => null.bytes == text)
}

pub fn Selection.has_nulls(self) -> Bool { not @nulls.is_empty() }

pub fn Selection.has_quoted_null(self) -> Bool { @nulls.any(null => null.has('"')) }
