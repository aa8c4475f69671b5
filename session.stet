// A mix sheet and the stems that it names, in a folder that the caller has granted.
import grants { Readable }
import io
import ./problem { BadStem, DifferentRate, Problem }
import ./reasons
import ./sheet
import ./source { Source, StemFile }
import ./stem { Header }
import ./track { Track, max_tracks }

pub type Session { sheet_name: Text, sheet_stat: io.Stat, pub readonly sources: List<Source> }
  where 1 <= sources.size <= max_tracks
  // Stems at different rates are never mixed.
  claim every source in @sources {
    source.file.header.sample_rate == @sources[0].file.header.sample_rate
  }

// Reads the sheet and each stem's header, and checks that they can be mixed. It reads no samples.
pub fn Session.open(folder: Readable, sheet_name: Str) -> Session fails Problem | io.Error {
  // The session has each stem on the sheet and no other, with its gains, its plays and its own
  // header.
  claim before sheet.parse(text) {
    sheet.parse never called
      and any Readable.read_text(asked, name, _) returned found {
        identical(asked, folder) and name == sheet_name and found == text
      }
  }

  claim if succeeds {
    any sheet.parse(_) returned entries { are_listed(result.sources, entries) }
  }

  claim if succeeds {
    result.sheet_name == sheet_name and has_stat(folder, sheet_name, result.sheet_stat)
  }

  claim if succeeds {
    every source in result.sources { source.file.is_from(folder) }
  }

  claim if fails Problem(problem) { reasons.is_in_folder(problem, folder, sheet_name) }
  claim if fails io.Error(error) { reasons.is_read_error(error) }

  (sheet_stat, text) = read_sheet(folder, sheet_name)
  entries = sheet.parse(text) catch bad { fail Problem.bad_sheet(bad) }
  files = open_stems(folder, entries)
  expected = files.first()?.header.sample_rate else fail Problem.no_stems

  // Nothing is resampled, so a stem at another rate would play at the wrong pitch.
  if files.first_where(file => file.header.sample_rate != expected) is some(odd) {
    sample_rate = odd.header.sample_rate
    fail Problem.different_rate(DifferentRate { name: odd.name, sample_rate, expected })
  }

  sources = sources_of(entries, files) catch bad { fail Problem.bad_sheet(bad) }
  Session { sheet_name, sheet_stat, sources }
}

fn sources_of(entries: [sheet.Entry], files: [StemFile]) -> List<Source> fails sheet.BadLine {
  require entries.size == files.size
  claim if succeeds {
    result.size == files.size
      and every i, source in result { source.file == files[i] and source.is_arranged(entries[i]) }
  }

  claim if fails bad {
    any i, file in files { reasons.has_mistake(entries[i], file.header, bad) }
  }

  var sources = List<Source>()
  for index, file in files { sources.push(Source.new(file, entries[index])) }
  sources
}

fn read_sheet(folder: Readable, name: Str) -> (io.Stat, Text) fails Problem | io.Error {
  // Details from after the read could be those of a newer sheet than the text's.
  claim before Readable.stat(_, _) { Readable.read_text never called }

  stat = stat_file(folder, name)
  (stat, folder.read_text(name))
}

fn open_stems(folder: Readable, entries: [sheet.Entry]) -> List<StemFile> fails Problem | io.Error {
  claim if succeeds {
    result.size == entries.size
      and every i, file in result { file.name == entries[i].name and file.is_from(folder) }
  }

  claim if fails Problem(problem) {
    any entry in entries { reasons.is_in_file(problem, folder, entry.name) }
  }

  claim if fails io.Error(error) { reasons.is_read_error(error) }

  entries.map(entry => open_stem(folder, entry.name))
}

fn open_stem(folder: Readable, name: Str) -> StemFile fails Problem | io.Error {
  claim if succeeds { result.name == name and result.is_from(folder) }
  claim if fails Problem(problem) { reasons.is_in_file(problem, folder, name) }
  claim if fails io.Error(error) { reasons.is_read_error(error) }

  // Details from after the read could be those of a newer file than the header's.
  claim before Readable.stat(_, _) { Readable.read_bytes_at never called }

  stat = stat_file(folder, name)
  bytes = folder.read_bytes_at(name, 0, stem.header_size)
  header = stem.decode_header(bytes, stat.size) catch flaw {
    fail Problem.bad_stem(BadStem { name, flaw })
  }

  StemFile { name, header, stat }
}

// A pipe could hold up the render forever. A link is refused too, since a grant only shows the
// link's own details, and a change to the file behind it would go unnoticed.
fn stat_file(folder: Readable, name: Str) -> io.Stat fails Problem | io.Error {
  stat = folder.stat(name) else fail io.Error { path: name, reason: :missing }
  if stat.kind != :file { fail Problem.not_a_file(name) }
  stat
}

// The header of the mix.
pub fn Session.header(self) -> Header {
  claim every source in @sources { source.playlist.length() <= result.length }
  claim any source in @sources { source.playlist.length() == result.length }
  claim every source in @sources { source.file.header.sample_rate == result.sample_rate }

  longest = @sources.max_by(source => source.playlist.length()) else panic("a session has a stem")
  Header { sample_rate: longest.file.header.sample_rate, length: longest.playlist.length() }
}

pub fn Session.input_names(self) -> List<Text> {
  [@sheet_name] + @sources.map(source => source.file.name)
}

// Whether a file is the sheet or one of its stems, under any name.
pub fn Session.has_file(self, stat: io.Stat) -> Bool {
  claim result == @is_input(stat)

  @sheet_stat.is_same_file(stat) or @sources.any(source => source.file.stat.is_same_file(stat))
}

// Lets other tasks run, and fails if this one has been canceled. That takes a wait, and a read is
// one that needs no more than the caller has granted. This one asks for no bytes, and any other
// failure is ignored, since a session may be moved and linked back while nothing is read from it.
pub fn Session.check_canceled(self, folder: Readable) fails io.Error {
  _ = folder.read_text(@sheet_name, max_bytes: 0) catch error {
    if error.reason is :canceled { fail error }
  }
}

// A sheet that was still being written would be missing its end, and any input that has been saved
// again or moved might be under the output's name by now.
pub fn Session.check_unchanged(self, folder: Readable) fails Problem | io.Error {
  claim if succeeds { @is_unchanged(folder) }
  claim if fails Problem(problem) { @is_change(problem, folder) }
  claim if fails io.Error(error) { reasons.is_read_error(error) }

  check_file(folder, @sheet_name, @sheet_stat)
  for source in @sources { check_file(folder, source.file.name, source.file.stat) }
}

pub fn check_file(folder: Readable, name: Str, first: io.Stat) fails Problem | io.Error {
  if folder.stat(name) != first { fail Problem.changed(name) }
}

// The claims above are written in these terms.

// Whether the folder has given these details for the file.
pub spec fn has_stat(folder: Readable, name: Str, stat: io.Stat?) -> Bool {
  any Readable.stat(asked, path) returned found {
    identical(asked, folder) and path == name and found == stat
  }
}

// Whether the folder has shown that each name that the mix was read from has the file that it had.
pub spec fn Session.is_unchanged(self, folder: Readable) -> Bool {
  has_stat(folder, @sheet_name, @sheet_stat)
    and every source in @sources { has_stat(folder, source.file.name, source.file.stat) }
}

// Whether the problem is that the sheet or a stem has changed, and it really has.
pub spec fn Session.is_change(self, problem: Problem, folder: Readable) -> Bool {
  (problem is :changed(name)
      and name == @sheet_name
      and reasons.has_new_stat(folder, name, @sheet_stat))
    or any source in @sources { reasons.is_change(problem, source.file, folder) }
}

pub spec fn Session.is_input(self, stat: io.Stat) -> Bool {
  ([@sheet_stat] + @sources.map(source => source.file.stat)).any(
    input => input.device == stat.device and input.inode == stat.inode
  )
}

spec fn are_listed(sources: [Source], entries: [sheet.Entry]) -> Bool {
  sources.size == entries.size and every i, entry in entries {
    sources[i].file.name == entry.name and sources[i].is_arranged(entry)
  }
}

// Whether these are the session's tracks: the sheet's gains, and the stems as its plays cut them.
pub spec fn Session.holds(self, folder: Readable, tracks: [Track]) -> Bool {
  tracks.size == @sources.size and every i, source in @sources {
    tracks[i].envelope == source.envelope and source.holds(folder, tracks[i].samples)
  }
}
