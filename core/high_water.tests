test "memory is given back once, and only when a list is far below its peak" {
  var mark = HighWater(), list = List.filled(min_size, u8(7))
  for (size, expected) in [(min_size, min_size), (min_size / 2, min_size), (100, 100), (1, 100)] {
    list.truncate(size)
    expect mark.release(edit list) == (size == 100)
    expect mark.size == expected and list == List.filled(size, u8(7))
  }
}
