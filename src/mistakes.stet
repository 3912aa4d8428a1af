// The four kinds of mistake, and what makes a set of them fair to a candidate.
import json { Json }
import ./braille { Cell, blank }

pub type Kind = missing_space | mirrored_cell | dropped_dot | doubled_cell
pub Kind is Json

// The original's cell at `at` is written as the cells `planted` in the copy.
pub data Mistake { kind: Kind, at: Size, planted: List<Cell> }

// Swaps the left and right columns of dots.
fn mirror(cell: Cell) -> Cell {
  claim every dot in 0..3 {
    has_dot(result, dot) == has_dot(cell, dot + 3)
      and has_dot(result, dot + 3) == has_dot(cell, dot)
  }

  (cell % 8) * 8 + cell / 8
}

spec fn has_dot(cell: Cell, dot: Int) -> Bool { ((cell >> dot) & 1) == 1 }

const dots: [Cell; 6] = [1, 2, 4, 8, 16, 32]

// Returns each way in which a mistake of this kind could be written in place of the cell at `at`.
pub fn ways_to_plant(kind: Kind, passage: [Cell], at: Size) -> List<List<Cell>> {
  require at < passage.size
  claim every way in result { way != [passage[at]] }

  cell = passage[at]
  (left, right) = (passage.get(at - 1), passage.get(at + 1))
  match kind {
    :missing_space => if cell == blank and is_raised(left) and is_raised(right) { [[]] } else { [] }
    :mirrored_cell => if mirror(cell) != cell { [[mirror(cell)]] } else { [] }
    :dropped_dot => {
      var ways = List<List<Cell>>()
      for dot in dots {
        // A cell that lost its only dot would be a space.
        if (cell & dot) != 0 and cell != dot { ways.push([cell - dot]) }
      }

      ways
    }
    // In a run of equal cells, nobody could say which one was doubled.
    :doubled_cell => if cell != blank and left != cell and right != cell {
      [[cell, cell]]
    } else {
      []
    }
  }
}

fn is_raised(cell: Cell?) -> Bool { cell is some(dots_up) and dots_up != blank }

// Returns whether these are real mistakes, `per_kind` of each kind, in order and apart.
pub fn is_fair(passage: [Cell], per_kind: Int, mistakes: [Mistake]) -> Bool {
  claim if result {
    every kind: Kind { mistakes.count(mistake => mistake.kind == kind) == per_kind }
  }

  claim if result {
    every i in 1..mistakes.size { mistakes[i - 1].at < mistakes[i].at }
  }

  Kind.all.all(kind => mistakes.count(mistake => mistake.kind == kind) == per_kind)
    and mistakes.all(mistake => mistake.is_real(passage))
    and every i in 1..mistakes.size { are_apart(passage, mistakes[i - 1], mistakes[i]) }
}

fn Mistake.is_real(self, passage: [Cell]) -> Bool {
  @at < passage.size and ways_to_plant(@kind, passage, @at).has(@planted)
}

// Two mistakes are apart if the copy still has a space between them. A word with two could be read
// in more than one way, and they might even undo each other.
fn are_apart(passage: [Cell], first: Mistake, second: Mistake) -> Bool {
  first.at < second.at <= passage.size and passage[first.at + 1..second.at].has(blank)
}

// Returns the passage with these mistakes in it. They have to be in order.
pub fn copy_with(passage: [Cell], mistakes: [Mistake]) -> List<Cell> {
  var cells = List<Cell>(), done = 0
  for mistake in mistakes {
    cells.extend(passage[done..mistake.at])
    cells.extend(mistake.planted)
    done = mistake.at + 1
  }

  cells.extend(passage[done..])
  cells
}
