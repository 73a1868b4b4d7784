// All the standard spellings that a typed segment may have, described without listing them.

import ./correcting { options_for, possible_words }
import ./facts { Value }
import ./lookalikes { Lookalikes }
import ./segments { Segment, Word, decode, standard_spelling }

// The spellings that take one character from each list of options. Its cost is 1 if they conflict
// with the record, and otherwise 0.
pub data Pattern { options: List<List<Char>>, cost: Size }

// A spelling that agrees with the known value has a pattern of its own, which costs nothing. It
// isn't taken out of the costly pattern of the others.
pub fn patterns_for(
  segment: Segment,
  typed: [Char],
  lookalikes: Lookalikes,
  known: Value?,
) -> List<Pattern> {
  words = possible_words(segment, typed, lookalikes, known, 2)
  listed = words.map(word => pattern_of(word, segment, known))
  if words.size < 2 or segment.kind is :choice(_) { return listed }

  all = standard_options(options_for(segment, typed, lookalikes), segment)
  if known is none { return all.map(options => Pattern { options, cost: 0 }) }
  listed.filter(pattern => pattern.cost == 0) + all.map(options => Pattern { options, cost: 1 })
}

// The word of this width that has a standard spelling. They only differ in a number's leading
// zeros.
pub fn word_spelled(spelling: [Char], segment: Segment, width: Size) -> Word {
  resized(spelling, width, segment.alphabet[0])
}

fn pattern_of(word: [Char], segment: Segment, known: Value?) -> Pattern {
  options: List<List<Char>> = standard_spelling(segment, word).char_list().map(c => [c])
  is_wrong = known is some(value) and not decode(segment, word).agrees_with(value)
  Pattern { options, cost: if is_wrong { 1 } else { 0 } }
}

// A number's spelling gains or loses leading zeros, so it has options for each width it may get.
fn standard_options(options: [List<Char>], segment: Segment) -> List<List<List<Char>>> {
  :number(padding) = segment.kind else return [options]
  zero = segment.alphabet[0]

  var found = List<List<List<Char>>>()
  for width in padding.width..max(padding.width, options.size) + 1 {
    dropped = options[..max(options.size - width, 0)]
    if not dropped.all(list => list.has(zero)) { continue }

    var kept = resized(options, width, [zero])
    if width > padding.width { kept[0].retain(c => c != zero) }
    if not kept[0].is_empty() { found.push(kept) }
  }

  found
}

// Drops items from the front, or adds fillers there.
fn resized<T: Owned + Copy>(items: [T], size: Size, filler: T) -> List<T> {
  List.filled_by(size, i => if i < size - items.size {
    filler
  } else {
    items[i + items.size - size]
  })
}
