# Notes

## Open questions
- **What does "prints it back" mean for a binary float?** Here it means that the shortest decimal
  which reads back as the same float equals the value, as in Python, JavaScript and PostgreSQL. So
  `0.10000000000000001`, exported with `%.17g`, is damaged by float64, which prints it as `0.1`.
- **Does a value that's held exactly always keep the `prints` promise?** Here it doesn't. float32
  holds 1073741824 exactly but prints it as 1073741800, and 1073741800 prints back too. Accepting
  both would recommend a type that merges them.
- **Are `007` and `7` the same?** They're the same value, so leading zeros reject no type. They're
  different identifiers, so the report warns of the zeros and shows the two as merged.
- **Which types are candidates?** The spec names no database, so they're close to those of Arrow and
  ClickHouse, and the user can narrow them.

## Rules that must always hold
1. The type that's recommended keeps my promise for every row.
2. No smaller candidate would have kept it.
3. Each rejected type comes with a row that's really in my file, and really breaks it.
4. Values are compared exactly, however many digits they were written with.
5. A short value gets the same answer on the fast path as it would on the slow one.
6. The identifiers that are shown as merged are just those that would become equal.
7. The recommended type never makes two different values equal.
