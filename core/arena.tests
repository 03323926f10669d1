test "cells lie end to end, and each remembers how it was made" (cells: List<(Kind, u8, u32)>) {
  var arena = Arena {}
  for (kind, count, bytes) in cells { expect arena.allocate(kind, count, bytes) is not none }

  var cell: Address = 1
  for (kind, count, bytes) in cells {
    expect arena.kind(cell) == kind and arena.bytes_of(cell) == bytes
    expect arena.references(cell) == List.filled(count, null)
    cell = arena.end(cell)
  }

  expect cell == arena.words.size
}

test "a place is always inside its own cell" {
  var arena = Arena {}
  cell = arena.allocate(:object, 2, 0) else panic("the arena is empty")
  expect arena.place(cell, 1) == arena.end(cell) - 1
  expect arena.place(cell, each(-1, 2, Int.max_value())) is none
}

test "a cell that doesn't fit is refused, and takes nothing" {
  var arena = Arena { max_words: 10 }
  expect arena.allocate(:object, 7, 100) is none
  expect arena.words.size == 1
  expect arena.allocate(:object, 6, 100) == 1
}

test "a cell can't have more references than its header can count" {
  var arena = Arena {}
  expect arena.allocate(:object, 1 << 30, 0) is none
}
