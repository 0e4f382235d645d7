import io

// This tells a failure to write from a failure to read.
pub data OutputLost { cause: io.Error }

pub fn print(text: Str) {
  io.write_stdout(text) catch cause { fail OutputLost { cause } }
}
