import ../brf
import ../comparison { Outcome }
import ../samples

// The original's copy has one mistake, which makes `typo`.
fn outcome(original: Str, typo: Str, corrected: Str) -> Outcome? {
  passage = brf.cells(original)
  planted = samples.planted_as(passage, [typo])
  outcomes(passage, planted, brf.cells(corrected)).get(braille.word_start(passage, planted[0].at))
}

test "a word stands by itself between spaces or the passage's edges" {
  expect outcome("SEE THE DOG", "TTHE", each("SEE THE DOG", "THE", "  THE  X")) == :repaired
  expect outcome("SEE THE DOG", "TTHE", each("SEETHE DOG", "SEE THEDOG", " ", "")) is none
}

test "a missing space belongs to the word before it" {
  expect outcome("SEE THE DOG", "THEDOG", "SEE THE OG") == :repaired
  expect outcome("SEE THE DOG", "THEDOG", "SEE TH DOG") is none
}

test "a word still stands if it swaps with one word, or moves with a neighbor" {
  original = "NOW SEE THE BIG OLD DOG"
  expect outcome(original, "TTHE", "NOW SEE BIG THE OLD DOG") == :repaired
  expect outcome(original, "TTHE", "NOW BIG OLD DOG SEE THE") == :repaired
  expect outcome(original, "TTHE", "NOW SEE BIG OLD THE DOG") is none
}

test "a word's twin stands in for it only if they line up equally well" {
  original = "SHE HAD HAD ENOUGH"
  expect outcome(original, each("SHE HHAD", "HAD HHAD"), "SHE HAD ENOUGH") == :repaired
  expect outcome(original, "HAD HHAD", each("SHE HAD XHAD ENOUGH", "SHE HAD HHADENOUGH")) is none
}

test "if the text has the word both ways, the one that lines up better counts" {
  expect outcome("SEE THE DOG", "TTHE", each("SEE THE TTHE DOG", "SEE TTHE THE DOG")) == :repaired
  expect outcome("SEE THE THEME", "TTHE", "SEE TTHE THE") == :missed
}
