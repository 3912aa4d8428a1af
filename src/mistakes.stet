// The four kinds of mistake, and what makes a set of them fair to a candidate.
import json { Json }
import ./braille { Cell, blank }

pub type Kind = missing_space | mirrored_cell | dropped_dot | doubled_cell
pub Kind is Json

// The original's cell at `at` is written as the cells `planted` in the copy.
pub data Mistake { kind: Kind, at: Size, planted: List<Cell> }

// What each kind is, as a proofreader would see it. This shares no code with `ways_to_plant`.
pub spec fn is_mistake(kind: Kind, passage: [Cell], at: Int, planted: [Cell]) -> Bool {
  if not 0 <= at < passage.size { return false }
  cell = passage[at]
  match kind {
    :missing_space => planted.size == 0
      and cell == blank
      and 0 < at < passage.size - 1
      and passage[at - 1] != blank
      and passage[at + 1] != blank
    :mirrored_cell => planted.size == 1 and planted[0] != cell and is_mirror(planted[0], cell)
    :dropped_dot => planted.size == 1 and planted[0] != blank and lacks_one_dot(planted[0], cell)
    :doubled_cell => planted == [cell, cell]
      and cell != blank
      and (at == 0 or passage[at - 1] != cell)
      and (at == passage.size - 1 or passage[at + 1] != cell)
  }
}

spec fn is_mirror(image: Cell, cell: Cell) -> Bool {
  every dot in 0..3 {
    has_dot(image, dot) == has_dot(cell, dot + 3) and has_dot(image, dot + 3) == has_dot(cell, dot)
  }
}

spec fn lacks_one_dot(worn: Cell, cell: Cell) -> Bool {
  (every dot in 0..6 { has_dot(cell, dot) or not has_dot(worn, dot) })
    and worn.count_ones() == cell.count_ones() - 1
}

spec fn has_dot(cell: Cell, dot: Int) -> Bool { ((cell >> dot) & 1) == 1 }

// Swaps the left and right columns of dots.
fn mirror(cell: Cell) -> Cell {
  claim every image: Cell { is_mirror(image, cell) == (image == result) }

  (cell % 8) * 8 + cell / 8
}

const dots: [Cell; 6] = [1, 2, 4, 8, 16, 32]

// Returns each way in which a mistake of this kind could be written in place of the cell at `at`.
pub fn ways_to_plant(kind: Kind, passage: [Cell], at: Size) -> List<List<Cell>> {
  require at < passage.size
  claim every way in result { way != [passage[at]] }
  claim every way in result { is_mistake(kind, passage, at, way) }
  claim every way: List<Cell> {
    if is_mistake(kind, passage, at, way) { result.has(way) }
  }

  cell = passage[at]
  (left, right) = (passage.get(at - 1), passage.get(at + 1))
  match kind {
    :missing_space => if cell == blank and is_raised(left) and is_raised(right) { [[]] } else { [] }
    :mirrored_cell => if mirror(cell) != cell { [[mirror(cell)]] } else { [] }
    :dropped_dot => ways_to_drop_a_dot(cell)
    // In a run of equal cells, nobody could say which one was doubled.
    :doubled_cell => if cell != blank and left != cell and right != cell {
      [[cell, cell]]
    } else {
      []
    }
  }
}

fn ways_to_drop_a_dot(cell: Cell) -> List<List<Cell>> {
  claim every way in result {
    way.size == 1 and way[0] != blank and lacks_one_dot(way[0], cell)
  }

  claim every worn: Cell {
    if worn != blank and lacks_one_dot(worn, cell) { result.has([worn]) }
  }

  var ways = List<List<Cell>>()
  for index, dot in dots {
    invariant every way in ways {
      way.size == 1 and way[0] != blank and lacks_one_dot(way[0], cell)
    }

    invariant every worn: Cell {
      if worn != blank and lacks_one_dot(worn, cell) and cell - worn < 1 << index {
        ways.has([worn])
      }
    }

    prove dot == 1 << index by { cases index }

    // A cell that lost its only dot would be a space.
    if (cell & dot) != 0 and cell != dot { ways.push([cell - dot]) }
  }

  ways
}

fn is_raised(cell: Cell?) -> Bool { cell is some(dots_up) and dots_up != blank }

// Returns whether these are real mistakes, `per_kind` of each kind, in order and apart.
pub fn is_fair(passage: [Cell], per_kind: Int, mistakes: [Mistake]) -> Bool {
  claim result == (has_equal_numbers(mistakes, per_kind) and are_well_planted(passage, mistakes))

  proof only_neighbors_need_testing(passage, mistakes)
  Kind.all.all(kind => mistakes.count(mistake => mistake.kind == kind) == per_kind)
    and mistakes.all(mistake => mistake.is_real(passage))
    and every i in 1..mistakes.size { are_apart(passage, mistakes[i - 1], mistakes[i]) }
}

pub spec fn has_equal_numbers(mistakes: [Mistake], per_kind: Int) -> Bool {
  every kind: Kind { mistakes.count(mistake => mistake.kind == kind) == per_kind }
}

// Each is a mistake of its kind, and between any two there's a space that the copy still has.
pub spec fn are_well_planted(passage: [Cell], mistakes: [Mistake]) -> Bool {
  (every one in mistakes { is_mistake(one.kind, passage, one.at, one.planted) })
    and every j in 0..mistakes.size {
      every i in 0..j {
        any at in mistakes[i].at + 1..mistakes[j].at { is_kept_space(passage, mistakes, at) }
      }
    }
}

spec fn is_kept_space(passage: [Cell], mistakes: [Mistake], at: Int) -> Bool {
  0 <= at < passage.size and passage[at] == blank and every one in mistakes { one.at != at }
}

proof fn only_neighbors_need_testing(passage: [Cell], mistakes: [Mistake]) {
  spec are_real = every one in mistakes { is_mistake(one.kind, passage, one.at, one.planted) }
  spec neighbors_are_apart = every i in 1..mistakes.size {
    any at in mistakes[i - 1].at + 1..mistakes[i].at { at < passage.size and passage[at] == blank }
  }

  claim are_well_planted(passage, mistakes) == (are_real and neighbors_are_apart)

  prove if neighbors_are_apart {
    every j in 0..mistakes.size {
      every i in 0..j { mistakes[i].at < mistakes[j].at }
    }
  }
}

fn Mistake.is_real(self, passage: [Cell]) -> Bool {
  @at < passage.size and ways_to_plant(@kind, passage, @at).has(@planted)
}

// Two mistakes are apart if the copy still has a space between them. A word with two could be read
// in more than one way, and they might even undo each other.
fn are_apart(passage: [Cell], first: Mistake, second: Mistake) -> Bool {
  first.at < second.at <= passage.size and passage[first.at + 1..second.at].has(blank)
}

// Returns the passage with these mistakes in it. They have to be in order.
pub fn copy_with(passage: [Cell], mistakes: [Mistake]) -> List<Cell> {
  claim if are_in_order(passage, mistakes) { result == copied(passage, mistakes, passage.size) }

  var cells = List<Cell>(), done = 0
  for index, mistake in mistakes {
    invariant done == if index == 0 { 0 } else { mistakes[index - 1].at + 1 }
    invariant if are_in_order(passage, mistakes) { cells == copied(passage, mistakes, done) }

    cells.extend(passage[done..mistake.at])
    proof untouched_cells_are_copied(passage, mistakes, done, mistake.at)
    cells.extend(mistake.planted)
    done = mistake.at + 1
  }

  cells.extend(passage[done..])
  proof untouched_cells_are_copied(passage, mistakes, done, passage.size)
  cells
}

// Returns where the original's cell at `at`, or what was planted there, is in the copy.
pub fn position_in_copy(mistakes: [Mistake], at: Size) -> Int {
  claim result == at + growth(mistakes, 0, at)

  at + mistakes.sum(one => if one.at < at { one.planted.size - 1 } else { 0 })
}

// How many cells the mistakes add to the original's, from `from` up to `to`.
pub spec fn growth(mistakes: [Mistake], from: Int, to: Int) -> Int {
  mistakes.sum(one => if from <= one.at < to { one.planted.size - 1 } else { 0 })
}

pub spec fn are_in_order(passage: [Cell], mistakes: [Mistake]) -> Bool {
  every j in 0..mistakes.size {
    mistakes[j].at < passage.size and every i in 0..j { mistakes[i].at < mistakes[j].at }
  }
}

// The copy of the passage's first `count` cells, each of which is itself unless it has a mistake.
pub spec fn copied(passage: [Cell], mistakes: [Mistake], count: Int) -> [Cell] {
  if not 0 < count <= passage.size { return [] }
  copied(passage, mistakes, count - 1) + copied_cell(passage, mistakes, count - 1)
}

pub spec fn copied_cell(passage: [Cell], mistakes: [Mistake], at: Int) -> [Cell] {
  require 0 <= at < passage.size

  if mistakes.first_where(one => one.at == at) is some(one) { one.planted } else { [passage[at]] }
}

pub proof fn untouched_cells_are_copied(passage: [Cell], mistakes: [Mistake], from: Int, to: Int) {
  claim if 0 <= from <= to <= passage.size and every one in mistakes { not from <= one.at < to } {
    copied(passage, mistakes, to) == copied(passage, mistakes, from) + passage[from..to]
  }
}
