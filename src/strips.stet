// Tallies a strip, which is one column's cells in some rows of a grid. The first cell that has a
// fingerprint takes the slow path, as does any that has none, and the others are only counted.
import masks
import ./columns { Column }
import ./counter { Counter, Repeat }
import ./fingerprints { Fingerprint, Fingerprints, unsure, unused }
import ./grid { Grid, Span, Window, size_of, sizes_of }
import ./numerals { Numerals, negative, not_simple }
import ./selection { Selection }
import ./text_cells { is_clearly_text, text_marks }
import ./vectors {
  Marks, Plane, Vectors, bytes, lanes, largest, load, strip_size, to_bytes, to_lanes,
}

// Where a strip is. `first_line` is the line on which the grid begins.
pub data Place { column: Int, first_row: Int, rows: Count, first_line: Int }

type Count = Int where 0 <= it <= strip_size

// It's only scratch space, which any strip can use.
pub type Strip {
  count: Count = 0,  // How many cells are left to judge.
  spans: Plane = [0; strip_size],
  rows: [u16; strip_size] = [0; strip_size],  // Each cell's row, counting from the strip's first.
  numbers: Numerals = Numerals {},
  fingerprints: Fingerprints = [0; strip_size],
}

pub fn Strip.new() -> Strip { Strip {} }

pub fn Strip.tally(
  edit self,
  grid: Grid,
  place: Place,
  selection: Selection,
  edit counter: Counter,
) {
  var longest = @gather(grid, place)
  if @count > 0 and (selection.has_nulls() or @is_wrapped(grid)) {
    longest = @unwrap(grid, selection)
  }

  counter.column.missing += place.rows - @count
  if @count > 0 and is_clearly_text(grid.text(@spans[0])) {
    @count_text(grid, place, edit counter.column)
  }

  if @count == 0 { return }

  @numbers.read(grid.bytes, @spans, @vectors(), longest, counter.had_only_digits)
  counter.had_only_digits = @numbers.has_only_digits
  fingerprints.find(@numbers, @vectors(), edit @fingerprints)
  @fingerprints[@count..@count.round_up(64)].fill(unused)

  // A fingerprint doesn't tell 7 from +7 or 7.0, so the first of those has to take the slow path.
  if counter.column.seeks_not_plain() and not @are_plain_integers() {
    @fingerprints[@first_not_plain()] = unsure
  }

  @count_numbers(grid, place, selection, edit counter)
  if counter.column.identifiers is not none { @identify(grid, place, edit counter) }
}

fn Strip.identify(self, grid: Grid, place: Place, edit counter: Counter) {
  if not @numbers.are_whole
      or (counter.column.tracking is :as_written and not @are_plain_integers()) {
    return @identify_singly(grid, place, edit counter)
  }

  first = counter.keys.size()
  counter.keys.extend(@numbers, @count)
  is_one_stretch = @line(grid, place, @count - 1) - @line(grid, place, 0) == @count - 1
  for lane in 0..if is_one_stretch { 1 } else { @count } {
    counter.keys.set_line(first + lane, @line(grid, place, lane))
  }
}

// Whether each simple numeral is a plain integer, and so has no byte that its key would lose.
simd fn Strip.are_plain_integers(self) -> Bool {
  if @numbers.has_only_digits { return true }
  var extra: u32 = 0
  for lane in 0..@count { extra |= @extra_symbols(lane) }
  extra == 0
}

fn Strip.first_not_plain(self) -> Int {
  var lane = 0
  while @extra_symbols(lane) == 0 { lane += 1 }
  lane
}

// It's 0 unless the cell is a simple numeral that has a point, a plus, or a minus before zero.
inline fn Strip.extra_symbols(self, lane: Int) -> u32 {
  (digits, flags) = (@numbers.digits[lane], @numbers.flags[lane])
  minus = u32(((flags & negative) != 0) & (digits != 0))
  extra = u32(size_of(@spans[lane])) ^ (minus + @numbers.zeros[lane] + max(digits, 1))
  if flags >= not_simple { 0 } else { extra }
}

fn Strip.identify_singly(self, grid: Grid, place: Place, edit counter: Counter) {
  for lane in 0..@count {
    @with_cell(grid, place, lane, (line, text) => {
      if counter.column.grouping.parse(text) is some(value) { counter.identify(line, text, value) }
    })
  }
}

inline fn Strip.vectors(self) -> Vectors { (@count + 15) / 16 }

inline fn Strip.line(self, grid: Grid, place: Place, lane: Int) -> Int {
  place.first_line + grid.lines_before(place.first_row + @rows[lane])
}

inline fn Strip.with_cell(self, grid: Grid, place: Place, lane: Int, visit: fn(Int, [u8])) {
  line = @line(grid, place, lane)
  grid.with_cell(place.first_row + @rows[lane], place.column, cell => visit(line, cell.trim()))
}

// Finds the cells that aren't empty, and returns the size of the longest.
simd fn Strip.gather(edit self, grid: Grid, place: Place) -> Int {
  grid.copy_spans(place.column, place.first_row, edit @spans[..place.rows])
  for row in 0..strip_size { @rows[row] = u16(row) }
  @end_at(place.rows)

  var longest = [i32(0); 16], empty: Marks = [0; strip_size / 16], any_empty: u16 = 0
  for vector in 0..@vectors() {
    spans = load(@spans, vector)
    var sizes = [i32(0); 16]
    for k in 0..16 { sizes[k] = size_of(spans[k]) }
    for k in 0..16 { longest[k] = max(longest[k], sizes[k]) }
    empty[vector] = masks.bitmask_x16(k => sizes[k] == 0)
    any_empty |= empty[vector]
  }

  if any_empty != 0 { @remove(empty) }
  largest(lanes(k => u32(longest[k])))
}

// The rest of the last vector repeats a cell, so that every lane has one.
inline fn Strip.end_at(edit self, count: Count) {
  @count = count
  for lane in count..16 * @vectors() { @spans[lane] = @spans[0] }
}

simd fn Strip.remove(edit self, marks: Marks) {
  var count = 0
  for first in 0..@count by 64 {
    var kept: u64 = 0
    for k in 0..4 { kept |= u64(~marks[first / 16 + k]) << (16 * k) }
    if @count - first < 64 { kept &= (u64(1) << (@count - first)) - 1 }
    while kept != 0 {
      lane = first + masks.first_set_bit(kept)
      (@spans[count], @rows[count]) = (@spans[lane], @rows[lane])
      count += 1
      kept = masks.clear_first_set_bit(kept)
    }
  }

  @end_at(count)
}

// Whether the cells seem to have quotes, spaces or CRs around them. If only a few do, it's quicker
// to leave those to the slow path.
fn Strip.is_wrapped(self, grid: Grid) -> Bool {
  [0, @count / 2, @count - 1].all(lane => trimmed(grid, @spans[lane]) != @spans[lane])
}

inline fn trimmed(cells: Grid, span: Span) -> Span {
  inside = cells.inside(span)
  var start = grid.start_of(inside), end = grid.end_of(inside)
  while start < end and cells.bytes[start].is_space() { start += 1 }
  while start < end and cells.bytes[end - 1].is_space() { end -= 1 }
  grid.span_of(start, end)
}

// Trims each cell and removes the missing ones. Returns the size of the longest that's left.
fn Strip.unwrap(edit self, grid: Grid, selection: Selection) -> Int {
  var count = 0, longest = 0
  for lane in 0..@count {
    span = trimmed(grid, @spans[lane])
    text = grid.text(span)
    if selection.is_missing(text) { continue }
    (@spans[count], @rows[count]) = (span, @rows[lane])
    (count, longest) = (count + 1, max(longest, text.size))
  }

  @end_at(count)
  longest
}

// Tallies and removes the cells that clearly aren't numbers, which include the first.
fn Strip.count_text(edit self, grid: Grid, place: Place, edit column: Column) {
  @with_cell(grid, place, 0, (line, text) => column.tally.add(none, line, text))
  before = @count
  @remove(text_marks(grid.bytes, @spans, @vectors(), edit @numbers.words[0]))
  column.tally.add_repeats(none, before - @count - 1)
}

fn Strip.count_numbers(
  self,
  grid: Grid,
  place: Place,
  selection: Selection,
  edit counter: Counter,
) {
  known = counter.repeats.size
  left = count_repeats(@fingerprints, @count, edit counter.repeats)
  for word, marks in left {
    var lanes_left = marks
    while lanes_left != 0 {
      lane = 64 * word + masks.first_set_bit(lanes_left)
      lanes_left = masks.clear_first_set_bit(lanes_left)
      fingerprint = @fingerprints[lane]
      if edit counter.repeats[known..].first_where(it => it.fingerprint == fingerprint)
          is some(repeat) {
        repeat.count += 1
        continue
      }

      @with_cell(grid, place, lane, (line, text) => {
        if selection.is_missing(text) {
          counter.column.missing += 1
          return
        }

        shape = counter.column.count(line, text, counter.column.grouping.parse(text))
        if fingerprint != unsure { counter.repeats.push(Repeat { fingerprint, shape }) }
      })
    }
  }
}

// Counts the lanes that have a fingerprint which was seen before, and marks the others.
simd fn count_repeats(
  found: Fingerprints,
  count: Count,
  edit repeats: [Repeat],
) -> [u64; strip_size / 64] {
  words = (count + 63) / 64
  var marks = [u64(0); strip_size / 64], left = count
  for word in 0..words {
    marks[word] = matches(found, word, unsure)
    left -= marks[word].count_ones()
  }

  for at in 0..repeats.size {
    if left == 0 { break }
    var total = 0
    for word in 0..words {
      total += matches(found, word, repeats[at].fingerprint).count_ones()
    }

    repeats[at].count += total
    left -= total
    if at > 0 and repeats[at].count > 2 * repeats[at - 1].count { repeats.swap(at - 1, at) }
  }

  if left == 0 { return marks }
  for word in 0..words {
    var seen = matches(found, word, unused)
    for repeat in repeats { seen |= matches(found, word, repeat.fingerprint) }
    marks[word] = ~seen
  }

  marks
}

inline fn matches(found: Fingerprints, word: Int, wanted: Fingerprint) -> u64 {
  masks.bitmask_x64(k => found[64 * word + k] == wanted)
}
