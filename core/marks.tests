type Word = Address where it < 256
type Step = add(Word) | remove(Word) | add_range(Word, Word) | add_successors

test "marks agree with a list of Bools" (steps: List<Step>) {
  var marks = Marks(256), model = List.filled(256, false)
  for step in steps {
    match step {
      :add(word) => expect marks.add(word) != replace(edit model[word], true)
      :remove(word) => expect marks.remove(word) == replace(edit model[word], false)
      :add_range(a, b) => {
        marks.add_range(min(a, b), max(a, b))
        model[min(a, b)..max(a, b) + 1].fill(true)
      }
      :add_successors => {
        gap = marks.first_double_gap()
        marks.add_successors()
        expect marks.first_gap_from(0) == gap
        for word in reverse 1..256 { model[word] = model[word] or model[word - 1] }
      }
    }
  }

  moves = marks.moves()
  expect moves.word_count == model.count(is_set => is_set) and marks.first_from(256) is none
  var words = List.filled_by(256, word => u32(word)), visited = List<u32>()
  moves.apply(edit words)
  for word in marks.iter() { visited.push(word) }
  expect words == visited
    and visited == List.filled_by(256, word => u32(word)).filter(word => model[word])
  expect marks.count() == visited.size
  expect marks.end() == (model.find_last(true) else -1) + 1
  for word in 0..256 {
    expect marks.first_gap_from(u32(word)) == word + (model[word..].find(false) else (256 - word))
    expect marks.has(u32(word)) == model[word]
    expect marks.first_from(u32(word)) == model[word..].find(true).map(gap => word + gap)
    expect moves.new_address(u32(word)) == model[..word].count(is_set => is_set)
  }
}
