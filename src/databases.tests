import ./choice { Candidates }

fn types_of(database: Database, named: Str) -> Text {
  candidates = choice.candidates(named.words().filter_map(name => Candidates.read(name)))
  choice.assess([], candidates.filter(it => database.has(it)), :exact)
    .map(it => type_name(it.storage))
    .join(", ")
}

test types_of {
  :postgres, "int uint float"             => "smallint, integer, real, bigint, double precision"
  :postgres, "decimal"                    => "numeric(9,0), numeric(18,0), numeric(38,0), numeric(76,0)"
  :postgres, "decimal(76,2) int8"         => "numeric(76,2)"
  :duckdb, "int"                          => "tinyint, smallint, integer, bigint, hugeint"
  :duckdb, "uint"                         => "utinyint, usmallint, uinteger, ubigint, uhugeint"
  :duckdb, "float"                        => "real, double precision"
  :duckdb, "decimal"                      => "numeric(9,0), numeric(18,0), numeric(38,0)"
  :duckdb, "decimal(39,2) decimal(38,38)" => "numeric(38,38)"
}
