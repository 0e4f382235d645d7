// Which cells the user wants judged.
import system
import ./names { Name }

pub data UnknownColumn { name: Text }

pub data Selection { is_wanted: List<Bool>, nulls: List<List<u8>> }

// With no `wanted` names, every column is wanted.
pub fn Selection.new(names: [Name], wanted: [Text], nulls: [Text]) -> Selection {
  is_wanted = if wanted.is_empty() { names.map(_ => true) } else { marks(names, wanted) }
  Selection { is_wanted, nulls: nulls.map(null => bytes_of(null)) }
}

// Says for each of the names whether it's among the chosen.
pub fn marks(names: [Name], chosen: [Text]) -> List<Bool> {
  forms = names.map(name => name.forms())
  known = Set.of(forms.flat_map(own => own))
  if chosen.first_where(it => not known.has(bytes_of(it))) is some(unknown) {
    fail UnknownColumn { name: unknown.trim() }
  }

  sought = Set.of(chosen.map(it => bytes_of(it)))
  forms.map(own => own.any(form => sought.has(form)))
}

// An argument comes with escapes for any bytes that aren't UTF-8. Cells and names are trimmed as
// they're read, so what they're compared with has to be.
fn bytes_of(argument: Str) -> List<u8> { system.raw_name_bytes(argument.trim()) }

pub inline fn Selection.is_missing(self, text: [u8]) -> Bool {
  text.is_empty() or @nulls.any(null => null == text)
}

pub fn Selection.has_nulls(self) -> Bool { not @nulls.is_empty() }

pub fn Selection.has_quoted_null(self) -> Bool { @nulls.any(null => null.has('"')) }
