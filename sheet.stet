// Reads a mix sheet. A ramp or a play belongs to the stem above it, and is refused if that's
// commented out.
//
//     # The music ducks under the voice.
//     stem host voice.stem gain 1
//       play 0:04.2..end at 0:01
//     stem music.stem gain 0.8
//       ramp 48000..96000 to 0.25
import unicode
import ./fixed { Gain, max_gain, parse_gain, unity }
import ./position { Position }
import ./track { max_tracks }

// A stem's file name, the gain that it starts at, and its ramps and plays as they're written.
// arrange.stet turns those into samples, once the stem's header is known.
pub data Entry { name: Text, gain: Gain, ramps: List<RampLine> = [], plays: List<PlayLine> = [] }

pub data RampLine { line: Int, start: Position, end: Position, target: Gain }

// `to` is none for `end`, and `start` is none if there's no `at`.
pub data PlayLine { line: Int, from: Position, to: Position?, start: Position? }

pub type Mistake =
  | unknown_line
  | bad_gain
  | bad_position
  | backward_ramp
  | overlapping_ramp
  | ramp_without_stem
  | repeated_stem
  | too_many_stems
  | ramp_under_commented_stem
  | play_without_stem
  | play_under_commented_stem
  | empty_play
  | overlapping_play
  | play_past_end(stem_length: Size)
  | odd_line_break

Mistake is Shown {
  fn text(self) -> LogLine {
    match self {
      :unknown_line => "expected 'stem NAME gain GAIN', 'ramp START..END to GAIN', 'play FROM..TO' or 'play FROM..TO at START'"
      :bad_gain => "a gain has to be a number from 0 to {max_gain / unity}, such as 0.5"
      :bad_position => "a position has to be a whole number of samples, or a time as M:SS or H:MM:SS with up to nine decimals, and no later than sample 2^56. A play's TO may be 'end', and the play has to end within what a file can hold"
      :backward_ramp => "the ramp ends before it starts"
      :overlapping_ramp => "the ramp starts before the one above it has ended"
      :ramp_without_stem => "the ramp has no stem above it"
      :repeated_stem => "the stem is already on the sheet"
      :too_many_stems => "a mix can have at most {max_tracks} stems"
      :ramp_under_commented_stem => "the ramp is under a stem that's commented out"
      :play_without_stem => "the play has no stem above it"
      :play_under_commented_stem => "the play is under a stem that's commented out"
      :empty_play => "the play has to end after it starts"
      :overlapping_play => "the play starts before the one above it has ended"
      :play_past_end(length) => "the play goes past the end of its stem, which has {length} samples"
      :odd_line_break => "the line has a line break in it that isn't LF or CR LF"
    }
  }
}

// The first line is number 1.
pub data BadLine { line: Int, mistake: Mistake }

// What the parser has made of the lines so far.
data Draft {
  entries: List<Entry> = [],
  is_under_commented_stem: Bool = false,
  // The sample where the last stem's ramps end, or none once one of them has had a time.
  ramps_end: Size? = 0,
}

// A ramp's order is checked here too, as far as that takes no sample rate, so that a sheet in
// samples is refused at its first mistake.
pub fn parse(text: Str) -> List<Entry> fails BadLine {
  claim if succeeds { result.size <= max_tracks and has_no_repeats(result) }

  // No ramp or play is taken from under a commented-out stem, and no other line is refused as one.
  claim if succeeds {
    every index in 0..lines_in(text).size {
      not is_stray(lines_in(text), index, "ramp") and not is_stray(lines_in(text), index, "play")
    }
  }

  claim if fails BadLine(bad) and bad.mistake is :ramp_under_commented_stem {
    is_stray(lines_in(text), bad.line - 1, "ramp")
  }

  claim if fails BadLine(bad) and bad.mistake is :play_under_commented_stem {
    is_stray(lines_in(text), bad.line - 1, "play")
  }

  // No line with an odd break in it is accepted or refused for something else, and no other line is
  // refused for one.
  claim if succeeds {
    every line in lines_in(text) { not has_odd_break(line.trim()) }
  }

  claim if fails BadLine(bad) {
    lines_in(text).get(bad.line - 1) is some(line)
      and (bad.mistake is :odd_line_break) == has_odd_break(line.trim())
  }

  var draft = Draft {}

  lines = lines_in(text)
  for index, line in lines {
    invariant draft.is_under_commented_stem == follows_commented_stem(lines, index)
    invariant every earlier in 0..index {
      not is_stray(lines, earlier, "ramp") and not is_stray(lines, earlier, "play")
    }

    draft.add_line(index + 1, line.trim()) catch mistake {
      fail BadLine { line: index + 1, mistake }
    }
  }

  draft.entries
}

// Some editors begin a text file with a byte order mark.
fn lines_in(text: Str) -> List<Str> { text.trim_prefix("\u{feff}").lines() }

spec fn is_stray(lines: [Str], index: Int, word: Str) -> Bool {
  0 <= index < lines.size
    and begins_with(lines[index], word)
    and follows_commented_stem(lines, index)
}

// Whether there's a commented-out stem above this line, with no real stem between the two.
spec fn follows_commented_stem(lines: [Str], index: Int) -> Bool {
  0 <= index <= lines.size and any above in 0..index {
    is_commented_stem(lines[above].trim())
      and every between in above + 1..index { not begins_with(lines[between], "stem") }
  }
}

spec fn begins_with(line: Str, word: Str) -> Bool {
  line.trim().words().list() is [first, ..] and first == word
}

// A name that came twice would have its stem mixed in twice.
spec fn has_no_repeats(entries: [Entry]) -> Bool {
  every later in 0..entries.size {
    every earlier in 0..later { entries[earlier].name != entries[later].name }
  }
}

fn Draft.add_line(edit self, number: Int, line: Str) fails Mistake {
  claim if has_no_repeats(old @entries) { has_no_repeats(@entries) }

  if has_odd_break(line) { fail :odd_line_break }
  if is_commented_stem(line) { @is_under_commented_stem = true }
  if line.is_empty() or line.starts_with("#") { return }
  match line.words().list() {
    ["stem", _, .., "gain", gain] => {
      // The name is all that's between the words around it, so it may have spaces.
      name = line.trim_prefix("stem").trim_suffix(gain).trim_end().trim_suffix("gain").trim()
      if @entries.any(entry => entry.name == name) { fail :repeated_stem }
      if @entries.size >= max_tracks { fail :too_many_stems }
      @entries.push(Entry { name, gain: read_gain(gain) })
      @is_under_commented_stem = false
      @ramps_end = 0
    }
    ["ramp", range, "to", target] => @add_ramp(read_ramp(number, range, target))
    ["play", range] => @add_play(read_play(number, range, none))
    ["play", range, "at", start] => @add_play(read_play(number, range, start))
    else => fail :unknown_line
  }
}

fn Draft.add_ramp(edit self, ramp: RampLine) fails Mistake {
  if @is_under_commented_stem { fail :ramp_under_commented_stem }
  edit entry = @entries.last() else fail :ramp_without_stem
  if @ramps_end is some(previous_end) and (ramp.start, ramp.end) is (:sample(start), :sample(end)) {
    if start < previous_end { fail :overlapping_ramp }
    @ramps_end = end
  } else {
    @ramps_end = none
  }

  entry.ramps.push(ramp)
}

fn Draft.add_play(edit self, play: PlayLine) fails Mistake {
  if @is_under_commented_stem { fail :play_under_commented_stem }
  edit entry = @entries.last() else fail :play_without_stem
  entry.plays.push(play)
}

// An editor may show any of these as the end of a line, so a comment could hide what follows one.
fn has_odd_break(line: Str) -> Bool {
  // Most lines are plain ASCII text, which is quicker to tell than decoding each character.
  if line.bytes.all(byte => byte is '\t' | ' '..='~') { return false }
  line.chars.any(c => c is '\r' | '\u{b}' | '\u{c}' | '\u{85}' | '\u{2028}' | '\u{2029}')
}

// This is looser than a stem's line, since whoever comments one out may add a note to its end.
fn is_commented_stem(line: Str) -> Bool {
  if not line.starts_with("#") { return false }
  (_, comment) = unicode.split_prefix_where(line, c => c == '#' or c.is_space())
  comment.words().first() == "stem" and comment.words().has("gain")
}

fn read_ramp(line: Int, range: Str, target: Str) -> RampLine fails Mistake {
  (first, last) = range.cut_text("..")
  end = read_position(last else fail :unknown_line)
  start = read_position(first)

  // This comes ahead of a bad gain or a missing stem, wherever it can be known.
  if (start, end) is (:sample(from), :sample(to)) { check_forward(from, to) }
  RampLine { line, start, end, target: read_gain(target) }
}

// Call this as soon as a ramp's samples are known, which for a time is after the sheet is read.
pub fn check_forward(start: Size, end: Size) fails Mistake {
  if end < start { fail :backward_ramp }
}

fn read_play(line: Int, range: Str, start_word: Str?) -> PlayLine fails Mistake {
  (first, some(last)) = range.cut_text("..") else fail :unknown_line
  to = if last == "end" { none } else { some(read_position(last)) }
  PlayLine { line, from: read_position(first), to, start: start_word.map(read_position) }
}

fn read_position(word: Str) -> Position fails Mistake {
  position.parse(word) else fail :bad_position
}

fn read_gain(word: Str) -> Gain fails Mistake { parse_gain(word) else fail :bad_gain }
