// Choosing the mistakes for each candidate's copy.
import random { Rng }
import ./braille { Cell, WordStart }
import ./layout { Layout, Line }
import ./mistakes { Kind, Mistake }

pub data PlantedCopy { mistakes: List<Mistake>, cells: List<Cell> }

// The kinds are planted in this order, and a word takes only one mistake. A missing space takes two
// words, and rules out three spaces. So however the earlier mistakes fall, there's room for the
// rest if each mistake of a kind has this many words that could take it.
table words_needed(kind: Kind) -> Int {
  :missing_space => 3
  :mirrored_cell => 3
  :dropped_dot   => 4
  :doubled_cell  => 5
}

pub data Shortage { kind: Kind, needed: Int, found: Int }

// Returns the first kind of mistake that the passage has too few words for.
pub fn shortage(passage: [Cell], per_kind: Int, layout: Layout? = none) -> Shortage? {
  room = room_in(passage, layout)
  for kind in Kind.all {
    (needed, found) = (words_needed(kind) * per_kind, room.words_for(kind))
    if found < needed { return Shortage { kind, needed, found } }
  }

  none
}

fn Room.words_for(self, kind: Kind) -> Int {
  words = Set.of(@positions[kind].map(at => @word_of[at]))
  if kind != :doubled_cell { return words.size }

  var by_line = Map<Size, Int>()
  for word in words { by_line.increment(@line_of[word]) }
  by_line.map((line, count) => min(count, @spare[line])).sum()
}

fn positions_for(kind: Kind, passage: [Cell], lines: [Line]) -> List<Size> {
  var positions = List<Size>()
  for line in lines {
    for at in line.start..line.end {
      if not mistakes.ways_to_plant(kind, passage, at).is_empty() { positions.push(at) }
    }
  }

  positions
}

// Fifty tries would miss the last of 24 copies about one time in eight.
const max_tries = 1_000

// Returns a copy that's unlike all the `earlier` ones, or none if the passage has all but run out
// of them. The passage mustn't have a shortage.
pub fn new_copy(
  passage: [Cell],
  per_kind: Int,
  earlier: [PlantedCopy],
  edit rng: Rng,
  layout: Layout? = none,
) -> PlantedCopy? {
  claim if result is some(made) {
    every other in earlier { other.cells != made.cells }
  }

  var uses = List.filled(passage.size, 0)
  for other in earlier {
    for mistake in other.mistakes { uses[mistake.at] += 1 }
  }

  room = room_in(passage, layout)
  for _ in 0..max_tries {
    chosen = choose(passage, room, per_kind, uses, edit rng)
    cells = mistakes.copy_with(passage, chosen)
    if earlier.all(other => other.cells != cells) { return PlantedCopy { mistakes: chosen, cells } }

    // Keeping to the least used cells might lead to the same copy again.
    uses = List.filled(passage.size, 0)
  }

  none
}

// Every try shares this.
data Room {
  word_of: List<WordStart>,  // where each cell's word starts
  line_of: List<Size>,       // which line each cell is on
  spare: List<Int>,          // how many doubled cells each line can take
  // where each kind of mistake could go, which is never a line end
  positions: Map<Kind, List<Size>>,
}

fn room_in(passage: [Cell], layout: Layout?) -> Room {
  // With no layout, the passage is one line that has room for every cell to be doubled.
  (lines, width): (List<Line>, Int) = match layout {
    some(given) => (given.lines(), given.width)
    none => ([Line { start: 0, end: passage.size }], 2 * passage.size)
  }

  var line_of = List<Size>()
  for index, line in lines { line_of.grow_to(line.end + 1, index) }
  Room {
    word_of: braille.word_starts(passage),
    line_of,
    spare: lines.map(line => width - line.size()),
    positions: Map.of(Kind.all, kind => (kind, positions_for(kind, passage, lines))),
  }
}

// Picks at random among the cells with the fewest `uses`, so that copies share as little as they
// can.
fn choose(passage: [Cell], room: Room, per_kind: Int, uses: [Int], edit rng: Rng) -> List<Mistake> {
  word_of = room.word_of
  var chosen = List<Mistake>(), taken_words = Set<WordStart>(), spare = room.spare
  for kind in Kind.all {
    var positions = room.positions[kind], wanted = per_kind
    rng.shuffle(edit positions)
    positions.sort_by_int(at => uses[at])
    for at in positions {
      if wanted == 0 { break }
      words = [word_of[at], word_of[if kind == :missing_space { at + 1 } else { at }]]
      if words.any(word => taken_words.has(word)) { continue }
      if kind == :doubled_cell {
        if spare[room.line_of[at]] == 0 { continue }
        spare[room.line_of[at]] -= 1
      }

      ways = mistakes.ways_to_plant(kind, passage, at)
      chosen.push(Mistake { kind, at, planted: ways[rng.below(ways.size)] })
      taken_words.extend(words)
      wanted -= 1
    }

    if wanted > 0 {
      panic("a passage with no shortage has room for every mistake")
    }
  }

  chosen.sorted_by(mistake => mistake.at)
}
