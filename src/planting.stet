// Choosing the mistakes for each candidate's copy.
import random { Rng }
import ./braille { Cell }
import ./mistakes { Kind, Mistake }

pub data PlantedCopy { mistakes: List<Mistake>, cells: List<Cell> }

// The kinds are planted in this order, and a word takes only one mistake. A missing space takes two
// words, and rules out three spaces. So however the earlier mistakes fall, there's room for the
// rest if each mistake of a kind has this many words that could take it.
table words_needed(kind: Kind) -> Int {
  :missing_space => 3
  :mirrored_cell => 3
  :dropped_dot   => 4
  :doubled_cell  => 5
}

pub data Shortage { kind: Kind, needed: Int, found: Int }

// Returns the first kind of mistake that the passage has too few words for.
pub fn shortage(passage: [Cell], per_kind: Int) -> Shortage? {
  word_of = braille.word_starts(passage)
  for kind in Kind.all {
    needed = words_needed(kind) * per_kind
    found = Set.of(places_for(kind, passage).map(at => word_of[at])).size
    if found < needed { return Shortage { kind, needed, found } }
  }

  none
}

fn places_for(kind: Kind, passage: [Cell]) -> List<Size> {
  var places = List<Size>()
  for at in 0..passage.size {
    if not mistakes.ways_to_plant(kind, passage, at).is_empty() { places.push(at) }
  }

  places
}

// Fifty tries would miss the last of 24 copies about one time in eight.
const max_tries = 1_000

// Returns a copy that's unlike all the `earlier` ones, or none if the passage has all but run out
// of them. The passage mustn't have a shortage.
pub fn new_copy(
  passage: [Cell],
  per_kind: Int,
  earlier: [PlantedCopy],
  edit rng: Rng,
) -> PlantedCopy? {
  claim if result is some(made) {
    every other in earlier { other.cells != made.cells }
  }

  var uses = List.filled(passage.size, 0)
  for other in earlier {
    for mistake in other.mistakes { uses[mistake.at] += 1 }
  }

  room = room_in(passage)
  for _ in 0..max_tries {
    chosen = choose(passage, room, per_kind, uses, edit rng)
    cells = mistakes.copy_with(passage, chosen)
    if earlier.all(other => other.cells != cells) { return PlantedCopy { mistakes: chosen, cells } }

    // Keeping to the least used cells might lead to the same copy again.
    uses = List.filled(passage.size, 0)
  }

  none
}

// Where each cell's word starts, and where each kind of mistake could go. Every try shares these.
data Room { word_of: List<Size>, places: Map<Kind, List<Size>> }

fn room_in(passage: [Cell]) -> Room {
  Room {
    word_of: braille.word_starts(passage),
    places: Map.of(Kind.all, kind => (kind, places_for(kind, passage))),
  }
}

// Picks at random among the cells with the fewest `uses`, so that copies share as little as they
// can.
fn choose(passage: [Cell], room: Room, per_kind: Int, uses: [Int], edit rng: Rng) -> List<Mistake> {
  word_of = room.word_of
  var chosen = List<Mistake>(), taken_words = Set<Size>()
  for kind in Kind.all {
    var places = room.places[kind], wanted = per_kind
    rng.shuffle(edit places)
    places.sort_by_int(at => uses[at])
    for at in places {
      if wanted == 0 { break }
      words = [word_of[at], word_of[if kind == :missing_space { at + 1 } else { at }]]
      if words.any(word => taken_words.has(word)) { continue }

      ways = mistakes.ways_to_plant(kind, passage, at)
      chosen.push(Mistake { kind, at, planted: ways[rng.below(ways.size)] })
      taken_words.extend(words)
      wanted -= 1
    }

    if wanted > 0 {
      panic("a passage with no shortage has room for every mistake")
    }
  }

  chosen.sorted_by(mistake => mistake.at)
}
