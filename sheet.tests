import ./envelope { Envelope }
import ./helpers { Listing, Sketch, lines_of }

fn ramp_line(line: Int, start: Size, end: Size, target: Gain) -> RampLine {
  RampLine { line, start: :sample(start), end: :sample(end), target }
}

// What a sheet says, whichever lines its ramps are on.
fn unnumbered(text: Str) -> List<Entry> {
  parse(text)
    .map(entry => Entry { ..entry, ramps: entry.ramps.map(ramp => RampLine { ..ramp, line: 0 }) })
}

test "each ramp goes to the stem above it" {
  text = """
    # The music ducks under the voice.
    stem voice.stem gain 1

    stem music.stem gain 0.5
      ramp 100..200 to 0.25
      ramp 200..200 to 0
    stem sting.stem gain 0
      ramp 0..10 to 2
    """

  music = [ramp_line(5, 100, 200, unity / 4), ramp_line(6, 200, 200, 0)]
  expect parse(text) == [
    Entry { name: "voice.stem", gain: unity },
    Entry { name: "music.stem", gain: unity / 2, ramps: music },
    Entry { name: "sting.stem", gain: 0, ramps: [ramp_line(8, 0, 10, 2 * unity)] },
  ]
}

test "each play goes to the stem above it, among its ramps" {
  text = """
    stem voice.stem gain 1
      play 4..6 at 1:30.25
      ramp 0..8 to 0
      play 0..end
    stem music.stem gain 1
    """

  plays = [
    PlayLine { line: 2, from: :sample(4), to: :sample(6), start: :time(90, 250_000_000) },
    PlayLine { line: 4, from: :sample(0), to: none, start: none },
  ]

  expect parse(text) == [
    Entry { name: "voice.stem", gain: unity, ramps: [ramp_line(3, 0, 8, 0)], plays },
    Entry { name: "music.stem", gain: unity },
  ]
}

test "a name may have spaces, and the sheet's own words" {
  name = each("host  voice.stem", "take #2", "stem", "gain", "more gain 1", "Zoë.stem")
  expect parse("stem {name} gain 1").map(entry => entry.name) == [name]
}

test "a byte order mark, tabs and CR LF make no difference" {
  expect parse("\u{feff}stem\ta\tgain\t1 \r\n\tramp 1..2 to 0\r\n")
    == parse("stem a gain 1\nramp 1..2 to 0")
}

test "a mistake is reported with its line" {
  (line, mistake) = each(
    ("stem gain 1", Mistake.unknown_line),
    ("stem b", Mistake.unknown_line),
    ("stem b gain 1 # loud", Mistake.unknown_line),
    ("ramp 30 to 1", Mistake.unknown_line),
    ("fade 30..40 to 1", Mistake.unknown_line),
    ("play", Mistake.unknown_line),
    ("play 3", Mistake.unknown_line),
    ("play 0..3 at", Mistake.unknown_line),
    ("play 0..3 to 1", Mistake.unknown_line),
    ("play 0..3 at 1 at 2", Mistake.unknown_line),
    ("stem b gain -6", Mistake.bad_gain),
    ("ramp 30..40 to 65", Mistake.bad_gain),
    ("ramp -1..40 to 1", Mistake.bad_position),
    ("ramp 30.. to 1", Mistake.bad_position),
    ("ramp 30..72057594037927937 to 1", Mistake.bad_position),
    ("ramp 30..end to 1", Mistake.bad_position),
    ("play end..3", Mistake.bad_position),
    ("play 0..", Mistake.bad_position),
    ("play 0..3 at end", Mistake.bad_position),
    ("play 0..3 at -1", Mistake.bad_position),
    ("play 0..72057594037927937", Mistake.bad_position),
    ("ramp 40..30 to 1", Mistake.backward_ramp),
    ("ramp 40..30 to 65", Mistake.backward_ramp),
    ("ramp 19..30 to 1", Mistake.overlapping_ramp),
    ("ramp 0..5 to 1", Mistake.overlapping_ramp),
    ("stem a gain 2", Mistake.repeated_stem),
  )

  expect parse("stem a gain 1\nramp 10..20 to 0\n\n{line}") fails found
    and found == BadLine { line: 4, mistake }

  // A commented-out stem only takes the place of an overlap.
  expected = if mistake is :overlapping_ramp { Mistake.ramp_under_commented_stem } else { mistake }
  expect parse("stem a gain 1\nramp 10..20 to 0\n# stem c gain 1\n{line}") fails below
    and below == BadLine { line: 4, mistake: expected }
}

test "the messages for an unknown line and a bad position give each form" {
  for form in ["stem NAME gain GAIN", "ramp START..END to GAIN", "play FROM..TO at START"] {
    expect "{Mistake.unknown_line}".contains(form)
  }

  for form in ["number of samples", " M:SS", "H:MM:SS", "2^56", "'end'"] {
    expect "{Mistake.bad_position}".contains(form)
  }
}

test "a ramp needs a stem" {
  expect parse("ramp 1..2 to 0") fails BadLine { line: 1, mistake: :ramp_without_stem }
}

test "a comment is a commented-out stem if its first word is stem, and a later one is gain" {
  comment = each(
    "#stem b gain 1",
    "\t# ## \tstem\tb\tgain\t1\r",
    "#\u{3000}#\u{a0}stem b gain 1",
    "# stem take #2 gain 1 # too busy",
    "# stem b gain -6",
    "# stem gain",
  )

  expect parse("stem a gain 1\n{comment}\nramp 1..2 to 0\nramp 3..4 to 1") fails BadLine {
    line: 3,
    mistake: :ramp_under_commented_stem,
  }
}

test "any other comment makes no difference" {
  comment = each(
    "#",
    "# stem",
    "# gain stem",
    "# stems gain 1",
    "# stem# b gain 1",
    "# Stem b gain 1",
    "# stem b Gain 1",
    "# stem b again",
    "# stem b gain: 1",
    "# muted: stem b gain 1",
    "# ramp 0..9 to 1",
  )

  expect parse("stem a gain 1\n{comment}\nramp 1..2 to 0")
    == parse("stem a gain 1\n\nramp 1..2 to 0")
}

test "a sheet has as many stems as a sum has room for" {
  full = List.filled_by(max_tracks, i => "stem {i} gain 1\n").join("")
  expect parse(full).size == 1023
  expect parse("{full}stem extra gain 1") fails BadLine { line: 1024, mistake: :too_many_stems }
}

// The names are alike, so that one can be mistaken for another.
fn listings_of(sketches: [Sketch]) -> List<Listing> {
  List.filled_by(sketches.size, i => {
    name = ["take", "Take", "take 1", "takes/take"][i % 4] + "1".repeat(i / 4)
    Listing { name, whole: sketches[i].track() }
  })
}

// What `unnumbered` should make of a stem.
fn entry_of(name: Str, envelope: Envelope) -> Entry {
  ramps = envelope.ramps.map(ramp => ramp_line(0, ramp.start, ramp.end, ramp.target))
  Entry { name, gain: envelope.initial, ramps }
}

fn entries_of(listings: [Listing]) -> List<Entry> {
  listings.map(listing => entry_of(listing.name, listing.whole.envelope))
}

test "a sheet reads back as it was written, in any layout" (sketches: List<Sketch>) {
  listings = listings_of(sketches)
  for gap in ["\n", "\r\n", " \n\n\t", "\n  # stem take is too loud\n"] {
    expect unnumbered(lines_of(listings).join(gap)) == entries_of(listings)
  }

  blocks = listings.map(listing => lines_of([listing]).join("\n"))
  expect unnumbered(blocks.join("\n  # stem take gain 1\n")) == entries_of(listings)
}

test "any earlier stem's name is refused a second time" (sketches: List<Sketch>) {
  listings = listings_of(sketches)
  lines = lines_of(listings)
  for listing in listings {
    expect parse((lines + ["stem {listing.name} gain 1"]).join("\n")) fails found
      and found == BadLine { line: lines.size + 1, mistake: :repeated_stem }
  }
}

// What may be put before a line to comment it out. The last ends in a no-break space.
const comment_marks: List<Text> = ["#", "# ", "  ##", "\t#\t", "# # ", "#\u{a0}"]

test "commenting out a stem's line changes no other stem" (sketches: List<Sketch>) {
  listings = listings_of(sketches.first_items(5))
  for muted, listing in listings {
    above = lines_of(listings[..muted])
    for mark in comment_marks {
      var lines = lines_of(listings)
      lines[above.size] = "{mark}{lines[above.size]}"
      if listing.whole.envelope.ramps.is_empty() {
        expect unnumbered(lines.join("\n"))
          == entries_of(listings.filter(other => other != listing))
      } else {
        expect parse(lines.join("\n")) fails found
          and found == BadLine { line: above.size + 2, mistake: :ramp_under_commented_stem }
      }
    }
  }
}

type Edit = keep | comment_out | add_blank_line | add_note

// Adds a line to a sheet with one of the edits made to it. Returns whether the line still counts.
fn write_line(edit lines: List<Text>, line: Str, edits: [Edit]) -> Bool {
  chosen = if edits.is_empty() { Edit.keep } else { edits[lines.size % edits.size] }
  if chosen is :add_blank_line { lines.push("") }
  if chosen is :add_note { lines.push("# less gain on this stem") }
  mark = if chosen is :comment_out { comment_marks[lines.size % comment_marks.size] } else { "" }
  lines.push("{mark}{line}")
  chosen is not :comment_out
}

test "whichever lines are commented out, a ramp goes to its own stem or is refused" (
  sketches: List<Sketch>,
  edits: List<Edit>,
) {
  var lines = List<Text>(), kept = List<Entry>(), stray_lines = List<Int>()
  for listing in listings_of(sketches) {
    written = lines_of([listing])
    has_stem = write_line(edit lines, written[0], edits)
    var envelope = Envelope.new(listing.whole.envelope.initial)
    for index, ramp in listing.whole.envelope.ramps {
      if write_line(edit lines, written[index + 1], edits) {
        expect envelope.add(ramp)
        if not has_stem { stray_lines.push(lines.size) }
      }
    }

    if has_stem { kept.push(entry_of(listing.name, envelope)) }
  }

  if stray_lines.first() is some(line) {
    expect parse(lines.join("\n")) fails found
      and found == BadLine { line, mistake: :ramp_under_commented_stem }
  } else {
    expect unnumbered(lines.join("\n")) == kept
  }
}

// What an editor may show as the end of a line.
table LineBreak       | mark: Str {
  lf                  | "\n"
  cr_lf               | "\r\n"
  cr                  | "\r"
  vertical_tab        | "\u{b}"
  form_feed           | "\u{c}"
  next_line           | "\u{85}"
  line_separator      | "\u{2028}"
  paragraph_separator | "\u{2029}"
}

test "an odd line break takes the place of any other mistake in its line, but not an earlier one's" {
  line = each("#\rx", "fade\r1", "stem a\rgain 1", "ramp 2..1\u{c}to 0", "\u{85}", "# x\u{b}")
  expect parse("stem a gain 1\n# stem b gain 1\n{line}\nfade") fails BadLine {
    line: 3,
    mistake: :odd_line_break,
  }

  expect parse("fade\n{line}") fails BadLine { line: 1, mistake: :unknown_line }
}

// Some of these have the same last byte as a line break.
test "no other character is a line break" {
  mark = each(
    "\t",
    "\u{e}",
    "\u{1c}",
    "Å",
    "…",
    "\u{a0}",
    "\u{200b}",
    "\u{2027}",
    "\u{202a}",
    "\u{3028}",
  )
  expect parse("# a{mark}note\nstem a{mark}b gain 1").map(entry => entry.name) == ["a{mark}b"]
}

// The listings are what the sheet says to someone who sees each of its breaks as a new line.
test "however its lines end, a sheet is read as an editor shows it, or is refused" (
  sketches: List<Sketch>,
  ending: LineBreak,
  note_ending: LineBreak,
) {
  listings = listings_of(sketches.first_items(3))
  lines = lines_of(listings)
  for noted in 0..lines.size {
    for note in ["#", "# a note", "  ## très fort "] {
      above = lines[..noted].map(line => "{line}{ending.mark}").join("")
      text = "{above}{note}{note_ending.mark}{lines[noted..].join(ending.mark)}"
      found = unnumbered(text) catch _ {
        expect ending is not :lf | :cr_lf or note_ending is not :lf | :cr_lf
        continue
      }

      expect found == entries_of(listings)
    }
  }
}
