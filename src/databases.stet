// The databases that a table can be defined for, and the types and names that each allows.
import ./choice { Candidate }
import ./floats { Format }
import ./storage { IntegerType, Precision, Storage }

pub table Database | title: Str   | max_precision: Precision {
  postgres         | "PostgreSQL" | 76  // It allows more, but no candidate has them.
  duckdb           | "DuckDB"     | 38
}

pub fn Database.has(self, candidate: Candidate) -> Bool {
  match candidate {
    :given(:integer(integer)) => self is :duckdb or integer is :int16 | :int32 | :int64
    :given(:decimal(decimal)) => decimal.precision <= @max_precision
    :given(:float(format)) => format is not :float16
    :fitted(precision) => precision <= @max_precision
  }
}

// Whether each of its tables already has a hidden column of this name.
pub fn Database.reserves(self, name: Str) -> Bool {
  self is :postgres and name is "tableoid" | "xmin" | "cmin" | "xmax" | "cmax" | "ctid"
}

// A type has the same name in each database that has it.
pub fn type_name(storage: Storage) -> Text {
  match storage {
    :integer(integer) => "{if integer.is_signed { "" } else { "u" }}{signed_name(integer)}"
    :decimal(decimal) => "numeric({decimal.precision},{decimal.scale})"
    :float(:float16) => panic("no database has float16")
    :float(:float32) => "real"
    :float(:float64) => "double precision"
  }
}

table signed_name(integer: IntegerType) -> Str {
  :int8 or :uint8     => "tinyint"
  :int16 or :uint16   => "smallint"
  :int32 or :uint32   => "integer"
  :int64 or :uint64   => "bigint"
  :int128 or :uint128 => "hugeint"
}
