// The lemmas behind `copy_keeps_each_line`.
part of layout

proof fn growth_adds_up(planted: [Mistake], from: Int, to: Int) {
  require 0 <= from <= to
  claim mistakes.growth(planted, 0, to)
    == mistakes.growth(planted, 0, from) + mistakes.growth(planted, from, to)
}

proof fn only_doubling_adds_cells(passage: [Cell], planted: [Mistake], from: Int, to: Int) {
  require every one in planted { mistakes.is_mistake(one.kind, passage, one.at, one.planted) }
  claim mistakes.growth(planted, from, to)
    <= planted.count(one => one.kind == :doubled_cell and from <= one.at < to)
}

proof fn size_of_copy(passage: [Cell], planted: [Mistake], count: Int) {
  require mistakes.are_in_order(passage, planted), 0 <= count <= passage.size
  claim mistakes.copied(passage, planted, count).size == count + mistakes.growth(planted, 0, count)

  if count > 0 { size_of_copy(passage, planted, count - 1) }
}

proof fn copy_starts_with(passage: [Cell], planted: [Mistake], fewer: Int, more: Int) {
  require 0 <= fewer <= more <= passage.size
  claim {
    (start, whole) =
      (mistakes.copied(passage, planted, fewer), mistakes.copied(passage, planted, more))
    start.size <= whole.size and whole[..start.size] == start
  }

  if fewer < more { copy_starts_with(passage, planted, fewer, more - 1) }
}
