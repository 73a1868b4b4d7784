// Why a year in full needs only one century. Nothing here is compiled.

part of correcting

pub proof fn the_best_century_stands_in(
  best: [Char],
  word: [Char],
  options: [List<Char>],
  segment: Segment,
  known: Value?,
) {
  require segment.is_full_width(word.size), segment.holds(word), is_combination(word, options)
  require best.size == 4, best[2..] == word[2..], has_best_century(best, options, known)

  claim can_stand_in(best, word, segment, known)

  segments.a_full_year_has_two_halves(segment, word)
}
