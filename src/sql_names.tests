// A column that begins with a minus isn't wanted.
fn named(database: Database, header: Str) -> Text {
  names = header.split(',').map(name => "{name}")
  column_names(database, names, names.map(name => not name.starts_with("-"))).join(",")
}

test named {
  :duckdb, ",a b,order,a\tb,a\u{0},\u{7f},\u{9f}"    => "column_1,a b,order,column_4,column_5,column_6,column_7"
  :duckdb, "a\u{a0}b,a\u{200f}"                      => "a\u{a0}b,a\u{200f}"
  :duckdb, "Price,price,PRICE,price_2"               => "Price,price_2,PRICE_3,price_2_4"
  :duckdb, "é,É"                                     => "é,É"
  :duckdb, "COLUMN_2,,column_2"                      => "COLUMN_2,column_2_2,column_2_3"
  :duckdb, "-,a,-,,A"                                => "a,column_4,A_5"
  :duckdb, "xmin,ctid"                               => "xmin,ctid"
  :postgres, "tableoid,xmin,cmin,xmax,cmax,ctid,oid" => "tableoid_1,xmin_2,cmin_3,xmax_4,cmax_5,ctid_6,oid"
  :postgres, "xmin,XMIN,xmin"                        => "xmin_1,XMIN,xmin_3"
}

test "a name is measured in bytes, before and after it gets its place" {
  (database, x61) = (each(Database.all), "x".repeat(61))
  expect named(database, "{x61}é,{x61}xé") == "{x61}é,column_2"
  expect named(database, "{x61},{x61}") == "{x61},{x61}_2"
  expect named(database, "{x61}x,{x61}x") fails :name_too_long(2, _)
}

test "a name that's still taken is refused" {
  expect named(each(Database.all), "a,a_3,A") fails :name_taken(3, "A_3")
  expect named(:postgres, "XMIN_2,xmin") fails :name_taken(2, "xmin_2")
}

test "only PostgreSQL has a limit, and only on the chosen columns" {
  expect named(:postgres, ",".repeat(1600) + "-").ends_with(",column_1600")
  expect named(:postgres, ",".repeat(1600)) fails :too_many_columns(1601)
  expect named(:duckdb, ",".repeat(1600)).ends_with(",column_1601")
}

test "a table's name is refused where a column's would be replaced" {
  expect table_name(each("", "a\nb", "é".repeat(32))) fails :bad_table_name
  name = each(" a ", "xmin", "x".repeat(63))
  expect table_name(name) == name
  expect table_name(system.decode_file_name(['a', 0xff])) == "a\u{fffd}"
}

test quoted {
  "a"        => `"a"`
  `"hi");--` => `"""hi"");--"`
}
