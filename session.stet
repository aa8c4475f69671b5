// Opens a mix sheet and the stems that it names, in a folder that the caller has granted.
import grants { Readable }
import io
import ./problem { BadStem, DifferentRate, Problem }
import ./reasons { has_stat }
import ./sheet
import ./source { Source, StemFile }
import ./stem { Header }
import ./track { Track, max_tracks }

pub type Session {
  pub readonly sheet_name: Text,
  pub readonly sheet_stat: io.Stat,
  pub readonly sources: List<Source>,
} where 1 <= sources.size <= max_tracks
  // Stems at different rates are never mixed.
  claim every source in @sources {
    source.file.header.sample_rate == @sources[0].file.header.sample_rate
  }

// Reads the sheet and each stem's header, and checks that they can be mixed. It reads no samples.
pub fn Session.open(folder: Readable, sheet_name: Str) -> Session fails Problem | io.Error {
  // The session has each stem on the sheet and no other, with its gains, its plays and its own
  // header.
  claim before sheet.parse(text) {
    sheet.parse never called
      and any Readable.read_text(asked, name, _) returned found {
        identical(asked, folder) and name == sheet_name and found == text
      }
  }

  claim if succeeds {
    any sheet.parse(_) returned entries { are_listed(result.sources, entries) }
  }

  claim if succeeds {
    result.sheet_name == sheet_name and has_stat(folder, sheet_name, result.sheet_stat)
  }

  claim if succeeds {
    every source in result.sources { source.file.is_from(folder) }
  }

  claim if fails Problem(problem) { reasons.is_real_opening_problem(problem, folder, sheet_name) }
  claim if fails io.Error(error) { reasons.is_read_error(error) }

  (sheet_stat, text) = read_sheet(folder, sheet_name)
  entries = sheet.parse(text) catch bad { fail Problem.bad_sheet(bad) }
  files = open_stems(folder, entries)
  expected = files.first()?.header.sample_rate else fail Problem.no_stems

  // Nothing is resampled, so a stem at another rate would play at the wrong pitch.
  if files.first_where(file => file.header.sample_rate != expected) is some(odd) {
    sample_rate = odd.header.sample_rate
    fail Problem.different_rate(DifferentRate { name: odd.name, sample_rate, expected })
  }

  sources = sources_of(entries, files) catch bad { fail Problem.bad_sheet(bad) }
  Session { sheet_name, sheet_stat, sources }
}

fn sources_of(entries: [sheet.Entry], files: [StemFile]) -> List<Source> fails sheet.BadLine {
  require entries.size == files.size
  claim if succeeds {
    result.size == files.size
      and every i, source in result { source.file == files[i] and source.is_arranged(entries[i]) }
  }

  claim if fails bad {
    any i, file in files { reasons.has_mistake(entries[i], file.header, bad) }
  }

  var sources = List<Source>()
  for index, file in files { sources.push(Source.new(file, entries[index])) }
  sources
}

fn read_sheet(folder: Readable, name: Str) -> (io.Stat, Text) fails Problem | io.Error {
  // Details from after the read could be those of a newer sheet than the text's.
  claim before Readable.stat(_, _) { Readable.read_text never called }

  stat = stat_file(folder, name)
  (stat, folder.read_text(name))
}

fn open_stems(folder: Readable, entries: [sheet.Entry]) -> List<StemFile> fails Problem | io.Error {
  claim if succeeds {
    result.size == entries.size
      and every i, file in result { file.name == entries[i].name and file.is_from(folder) }
  }

  claim if fails Problem(problem) {
    any entry in entries { reasons.is_real_stem_problem(problem, folder, entry.name) }
  }

  claim if fails io.Error(error) { reasons.is_read_error(error) }

  entries.map(entry => open_stem(folder, entry.name))
}

fn open_stem(folder: Readable, name: Str) -> StemFile fails Problem | io.Error {
  claim if succeeds { result.name == name and result.is_from(folder) }
  claim if fails Problem(problem) { reasons.is_real_stem_problem(problem, folder, name) }
  claim if fails io.Error(error) { reasons.is_read_error(error) }

  // Details from after the read could be those of a newer file than the header's.
  claim before Readable.stat(_, _) { Readable.read_bytes_at never called }

  stat = stat_file(folder, name)
  bytes = folder.read_bytes_at(name, 0, stem.header_size)
  header = stem.decode_header(bytes, stat.size) catch flaw {
    fail Problem.bad_stem(BadStem { name, flaw })
  }

  StemFile { name, header, stat }
}

// A pipe could hold up the render forever. A link is refused too, since a grant only shows the
// link's own details, and a change to the file behind it would go unnoticed.
fn stat_file(folder: Readable, name: Str) -> io.Stat fails Problem | io.Error {
  stat = folder.stat(name) else fail io.Error { path: name, reason: :missing }
  if stat.kind != :file { fail Problem.not_a_file(name) }
  stat
}

// The header of the mix.
pub fn Session.header(self) -> Header {
  claim every source in @sources { source.playlist.length() <= result.length }
  claim any source in @sources { source.playlist.length() == result.length }
  claim every source in @sources { source.file.header.sample_rate == result.sample_rate }

  longest = @sources.max_by(source => source.playlist.length()) else panic("a session has a stem")
  Header { sample_rate: longest.file.header.sample_rate, length: longest.playlist.length() }
}

// The claims above are written in these terms.

spec fn are_listed(sources: [Source], entries: [sheet.Entry]) -> Bool {
  sources.size == entries.size and every i, entry in entries {
    sources[i].file.name == entry.name and sources[i].is_arranged(entry)
  }
}

// Whether these are the session's tracks: the sheet's gains, and the stems as its plays cut them.
pub spec fn Session.holds(self, folder: Readable, tracks: [Track]) -> Bool {
  tracks.size == @sources.size and every i, source in @sources {
    tracks[i].envelope == source.envelope and source.holds(folder, tracks[i].samples)
  }
}
