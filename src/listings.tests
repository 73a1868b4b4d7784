import random { Rng }

fn random_word(edit rng: Rng, width: Size) -> Word {
  List.filled_by(width, _ => ['A', 'B', 'C', 'D'][rng.below(4)])
}

// Lists of these sizes are on both sides of the choice between looking words up and going through
// them all.
test "the words among some options come in the order that they're listed" {
  var rng = random.new(1)
  for size in [1, 7, 8, 40, 400, 4_000] {
    words = Set.of(List.filled_by(size, _ => random_word(edit rng, 3 + rng.below(3)))).keys()
    listing = Listing(words.map(word => Choice { word, meaning: "" }))
    for _ in 0..200 {
      options = List.filled_by(3 + rng.below(3), _ => {
        Set.of(random_word(edit rng, 1 + rng.below(4))).keys()
      })

      expect listing.words_among(options) == words.filter(word => {
        word.size == options.size and every i, c in word { options[i].has(c) }
      })
    }
  }
}
