# How the code works
main.stet reads the options, survey.stet reads the files into a `Column` for each of their columns,
and report.stet, definition.stet or listings.stet prints the answer. Only `--changes` needs no
survey.

## Judging a value
A value of up to 19 digits is converted in a single word (word.stet), and any other by multiword
arithmetic (natural.stet). No floating-point instruction decides anything. Each value is reduced to
a small *shape* that settles every type's verdict (shapes.stet). So a column is just a count of its
shapes (tally.stet), from which choice.stet and column_types.stet choose a type.

Judging a cell by itself is the *slow path*, and most cells never take it. Regular rows are read a
column at a time, sixteen cells to a vector (strips.stet). Each *simple numeral*, which has up to 24
bytes and no exponent or comma, gets a *fingerprint* that stands for just one shape. The first cell
with a fingerprint takes the slow path, and the others are only counted. Any other number takes it
too, as does one that's too close to call. Each core reads its own pieces of a large file
(pieces.stet).

## Finding merges
counter.stet chooses where each identifier is kept, among the three stores of identifiers.stet:
- A whole number of up to 24 digits is an *entry*. A filter drops most of their repeats as they're
  read (collector.stet), and the rest are packed. In a file, those that rise from row to row are
  only counted in a *census* and then forgotten. If they stop rising, their rows are read a second
  time.
- Any other number is kept in a list (piles.stet).
- In a column that `--id` names, only a plain integer can be an entry. Every other number is kept
  once as text, as a *spelling*.

Once they're sorted, those that a type makes equal are neighbors (merges.stet).

## Claims and tests
Claims are beside the code, and proofs/ has the longer arguments. notation.stet and exact.stet say
what a cell means to them. A module's tests are in its .tests file, and end_to_end/ runs the whole
command, with a file for each subject.

The claims about the fast paths cover single steps, and don't add up to a proof of those paths:
- proofs/fingerprints.stet shows that the vector code's check of whether a float prints back agrees
  with word.stet, or leaves the cell to it. It assumes that the estimate is within one unit, and
  that the float is the nearest and isn't a power of two. fingerprints.tests and ties.tests try
  those, and ../slow/short_numerals.stet that a fingerprint stands for one shape.
- filter.stet only drops a key that it was taught. That assumes that the vector code makes keys
  correctly, and that only earlier rows are taught.
- proofs/entries.stet shows that packed entries read back, but not that sorting them is right.
- proofs/census.stet shows that two right counts of merges join into a right one, but not that a
  run's own count is right, or that forgetting and reading again are.

The spec functions and slow models, such as `suits`, `plainly`, model.tests and ../test/oracle.py,
restate the code on purpose. Keep them apart from it, or one slip would change both.
