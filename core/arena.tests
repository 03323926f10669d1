test "cells lie end to end, and each remembers how it was made" (cells: List<(Kind, u8, u32)>) {
  var arena = Arena {}
  addresses =
    cells.map(((kind, count, bytes)) => arena.allocate(kind, count, bytes) else panic("it's small"))

  var end = bare_size
  for index, (kind, count, bytes) in cells {
    cell = addresses[index]
    expect Kind.all.filter(other => arena.has_kind(cell, other)) == [kind]
    expect arena.start(cell) == end and arena.bytes_of(cell) == bytes
    expect arena.references(cell) == List.filled(count, null)
    end = arena.end(cell)
  }

  expect end == arena.words.size and not Kind.all.any(kind => arena.has_kind(null, kind))
}

test "a cell is the same on either side of what a header can hold" {
  var arena = Arena {}
  (count, bytes) = (each(0, 30, 31, 32), each(max_short_bytes, max_short_bytes + 1))
  cell = arena.allocate(each(Kind.all), count, bytes) else panic("the arena is empty")
  expect arena.reference_count(cell) == count and arena.bytes_of(cell) == bytes
  expect arena.end(cell) == arena.words.size
}

test "a place is always inside its own cell" {
  var arena = Arena {}
  cell = arena.allocate(:object, 2, 0) else panic("the arena is empty")
  expect arena.place(cell, 1) == arena.end(cell) - 1
  expect arena.place(cell, each(-1, 2, Int.max_value())) is none
}

test "a cell that doesn't fit is refused, and takes nothing" {
  var arena = Arena { max_words: 10 }
  expect arena.allocate(:object, 7, 100) is none and arena.allocate(:object, 5, 1 << 30) is none
  expect arena.words.size == 2
  expect arena.allocate(:object, 6, 100) == 2
}

test "a cell can't have more references than its header can count" {
  var arena = Arena {}
  expect arena.allocate(:object, 1 << 30, 0) is none
}
