// However a code is issued or typed, a long list takes at most three times as long as a text
// segment in its place. Describing it takes under a second.

import random
import refcode { Format, Record, Segment, digits, letters }
import unicode

const lookalikes: [Str] = ["0O", "1I", "2Z", "5S", "?17", "?IL"]

// 42,000 random spellings of this shape are listed.
data Shape { name: Text, alphabet: Text, min_width: Size, max_width: Size }

type Job = issue | with_record | without_record | wrong_record | sloppy | smudged | unreadable

data Sample { record: Record, typed: Text }

fn spellings_of(shape: Shape) -> List<Text> {
  chars = shape.alphabet.char_list()
  var rng = random.new(1), spellings = Set<Text>()
  while spellings.size < 42_000 {
    width = shape.min_width + rng.below(shape.max_width - shape.min_width + 1)
    spellings.add(Text.from_chars(List.filled_by(width, _ => chars[rng.below(chars.size)])))
  }

  spellings.keys()
}

fn format_with(site: Segment, shape: Shape, has_check: Bool) -> Format {
  var layout: List<Segment> = [site, Segment.year("year"), Segment.number("serial", 4)]
  if has_check {
    covers: List<Str> = if shape.alphabet.is_ascii() { ["site", "serial"] } else { ["serial"] }
    layout.push(Segment.check("check", :mod_97, covers))
  }

  Format(layout, lookalikes, "-")
}

fn record_for(spelling: Str) -> Record {
  Map.of_pairs([("site", :text(spelling)), ("year", :year(2024)), ("serial", :number(42))])
}

fn sample_for(job: Job, format: Format, spelling: Str, other: Str) -> Sample {
  record = record_for(spelling)
  code = format.issue(record)
  match job {
    :issue | :with_record => Sample { record, typed: code }
    :without_record => Sample { record: Map(), typed: code }
    :wrong_record => Sample { record: record_for(other), typed: code }
    :sloppy => {
      typed = code.replace("-", "").replace("0", "O").replace("5", "S")
      Sample { record, typed: unicode.lower(typed) }
    }
    :smudged => Sample { record, typed: code.replace("1", "?").replace("I", "?") }
    :unreadable => Sample { record, typed: code + "!" }
  }
}

fn time_of(job: Job, format: Format, samples: [Sample]) -> Duration {
  started = Clock.monotonic()
  for sample in samples {
    is_done = if job == :issue {
      format.issue(sample.record) == sample.typed
    } else {
      (format.check(sample.typed, sample.record) is :unreadable(_)) == (job == :unreadable)
    }

    if not is_done { panic("{sample.typed} got the wrong answer") }
  }

  Clock.monotonic() - started
}

// Each time is the best of several, taken by turns, since other work on the machine only adds to
// it.
fn is_quick(shape: Shape, has_check: Bool) -> Bool {
  spellings = spellings_of(shape)
  any_text = Segment.text("site", shape.alphabet, shape.min_width, shape.max_width)
  text = format_with(any_text, shape, has_check)

  started = Clock.monotonic()
  list = format_with(Segment.one_of("site", spellings.map(each => each[..])), shape, has_check)
  described = Clock.monotonic() - started
  Console.print("{shape.name}, check {has_check}: described in {described}")

  var is_quick_enough = described < 1s
  for job in Job.all {
    samples = List.filled_by(100, i => sample_for(job, text, spellings[i * 419], spellings[i + 1]))
    var with_text = 1h, with_list = 1h
    for _ in 0..20 {
      with_text = min(with_text, time_of(job, text, samples))
      with_list = min(with_list, time_of(job, list, samples))
    }

    Console.print("  {job.name}: {with_list} with the list, and {with_text} with text")
    if with_list > with_text * 3 { is_quick_enough = false }
  }

  is_quick_enough
}

fn main() -> u8 {
  ideographs = List.filled_by(300, i => Char.of(u32(0x4e00 + i)) else panic("it's a character"))
  shapes = [
    Shape { name: "digits", alphabet: digits, min_width: 5, max_width: 5 },
    Shape { name: "letters", alphabet: letters, min_width: 3, max_width: 12 },
    Shape { name: "ideographs", alphabet: Text.from_chars(ideographs), min_width: 2, max_width: 4 },
  ]

  for shape in shapes {
    for has_check in [false, true] {
      if not is_quick(shape, has_check) { return 1 }
    }
  }

  0
}
