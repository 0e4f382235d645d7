// Gives a table and its columns names that the database will take as they are.
import system
import ./databases { Database }

// PostgreSQL would cut a longer name short.
const max_name_bytes = 63

const max_postgres_columns = 1600

// Why there can be no table.
pub type Refusal =
  | no_types(Database)
  | bad_table_name
  | too_many_columns(count: Int)
  | name_taken(place: Int, name: Text)
  | name_too_long(place: Int, name: Text)

pub fn Refusal.message(self) -> Text {
  match self {
    :no_types(database) => "{database.title} has none of the types that -t names"
    :bad_table_name => "--table needs a name of 1 to 63 bytes, with no control character"
    :too_many_columns(count) =>
      "PostgreSQL allows 1,600 columns, but {count.with_commas()} are chosen. Choose fewer with -c"
    :name_taken(place, name) =>
      "column {place} would be named {quoted(name)}, but an earlier column has that name"
    :name_too_long(place, name) =>
      "column {place} would be named {quoted(name)}, but that's over 63 bytes"
  }
}

fn is_usable(name: Str) -> Bool { 1 <= name.size <= max_name_bytes and not name.has_controls() }

// Bytes that aren't UTF-8 are replaced, as they are in a file's first row.
pub fn table_name(argument: Str) -> Text {
  claim if succeeds { 1 <= result.size <= 63 and not result.has_controls() }

  name = system.raw_name_bytes(argument).utf8_lossy()
  if not is_usable(name) { fail Refusal.bad_table_name }
  name
}

// Returns a name for each of the file's columns that's wanted.
pub fn column_names(database: Database, names: [Text], is_wanted: [Bool]) -> List<Text> {
  require is_wanted.size == names.size
  claim if succeeds { result.size == is_wanted.count(it => it) }
  claim if succeeds and database is :postgres { result.size <= 1600 }
  claim if succeeds {
    every name in result { 1 <= name.size <= 63 and not database.reserves(name) }
  }

  claim if succeeds {
    every j in 0..result.size {
      every i in 0..j { result[i].lower_ascii() != result[j].lower_ascii() }
    }
  }

  count = is_wanted.count(it => it)
  if database is :postgres and count > max_postgres_columns { fail Refusal.too_many_columns(count) }

  var given = List<Text>(), taken = Set<Text>()
  for at, own in names {
    invariant given.size == is_wanted[..at].count(it => it)
    invariant every name in given { taken.has(name.lower_ascii()) }

    if not is_wanted[at] { continue }
    place = at + 1
    var name: Text = if is_usable(own) { own } else { "column_{place}" }
    if taken.has(name.lower_ascii()) or database.reserves(name) { name.add("_{place}") }
    if taken.has(name.lower_ascii()) { fail Refusal.name_taken(place, name) }
    if name.size > max_name_bytes { fail Refusal.name_too_long(place, name) }
    taken.add(name.lower_ascii())
    given.push(name)
  }

  given
}

pub fn quoted(name: Str) -> Text { "\"{name.replace(`"`, `""`)}\"" }
