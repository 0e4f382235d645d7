// A column's name, and each way that it's shown.
import printf

// Decoding can make two names alike, so only their bytes say whether they're the same.
pub type Name {
  pub readonly bytes: List<u8>,  // In the file's own encoding.
  // With U+FFFD for bytes that aren't UTF-8. The listings and --sql use it.
  pub readonly text: Text,
}

pub fn Name.new(take bytes: List<u8>) -> Name { Name { text: bytes.utf8_lossy(), bytes } }

// This also has U+FFFD for each control character.
pub fn Name.in_report(self) -> Text { printf.replace_control_chars(@text) }

// An option may give a name's own bytes, or any way that it's shown.
pub fn Name.forms(self) -> List<List<u8>> { [@bytes, @text.bytes, @in_report().into_bytes()] }
