// What makes each refusal true, in terms of what the grants have answered. Only claims use these.
//
// Each step of a render claims one of the `is_real_` terms of the problems that it fails with. That
// also says which problems those can be, since a term is false of any other step's.
import grants { Readable }
import io
import ./arrange
import ./format { Format, format_for }
import ./overwrite { Landing, file_name, folder_name, is_input }
import ./problem { Problem }
import ./session { Session }
import ./sheet
import ./source { StemFile }
import ./stem { Header }
import ./wav

// Whether what a refusal says is so, of a render that was given these arguments.
pub spec fn is_justified(
  refusal: Problem,
  stems: Readable,
  sheet_name: Str,
  outputs: Readable,
  output_name: Str,
  max_bytes: Size,
) -> Bool {
  format = format_for(output_name)
  match refusal {
    :bad_sheet(_) | :no_stems | :bad_stem(_) | :different_rate(_) | :not_a_file(_) =>
      is_real_opening_problem(refusal, stems, sheet_name)
    :changed(_) => any Session.open(_, _) returned opened { is_real_change(refusal, opened, stems) }
    :over_cap(over) => any Session.open(_, _) returned opened {
      not fits(opened, format, max_bytes)
        and over.needed_bytes == format.size_of(opened.header().length)
        and over.max_bytes == max_bytes
    }
    :too_long_for_wav(_) | :too_fast_for_wav(_) => any Session.open(_, _) returned opened {
      is_real_overflow(refusal, format, opened.header())
    }
    :output_is_input(_) | :output_may_be_input(_) => any Session.open(_, _) returned opened {
      any Landing.new(given, _, asked, name) returned landing {
        identical(given, opened)
          and identical(asked, outputs)
          and name == output_name
          and is_real_clash(refusal, landing, opened, stems, outputs)
      }
    }
  }
}

// A session that can't be opened.

// Whether the problem is one of the sheet's or a listed stem's own, and that file really has it.
pub spec fn is_real_opening_problem(problem: Problem, folder: Readable, sheet_name: Str) -> Bool {
  match problem {
    :bad_sheet(bad) =>
      (any sheet.parse(_) failed found { found == bad }) or is_misplaced(folder, bad)
    :no_stems => any sheet.parse(_) returned entries { entries.is_empty() }
    :bad_stem(bad) => is_listed(bad.name) and has_flaw(folder, bad.name, bad.flaw)
    :different_rate(odd) => odd.sample_rate != odd.expected
      and is_listed(odd.name)
      and has_rate(folder, odd.name, odd.sample_rate)
      and any sheet.parse(_) returned entries {
        entries.first() is some(first) and has_rate(folder, first.name, odd.expected)
      }
    :not_a_file(name) => (name == sheet_name or is_listed(name)) and is_irregular(folder, name)
    else => false
  }
}

// Whether the problem is that this file is no stem, and it really isn't.
pub spec fn is_real_stem_problem(problem: Problem, folder: Readable, name: Str) -> Bool {
  match problem {
    :bad_stem(bad) => bad.name == name and has_flaw(folder, name, bad.flaw)
    :not_a_file(refused) => refused == name and is_irregular(folder, name)
    else => false
  }
}

// Whether a ramp or a play has this mistake, going by the header of its stem.
spec fn is_misplaced(folder: Readable, bad: sheet.BadLine) -> Bool {
  any sheet.parse(_) returned entries {
    any entry in entries {
      any file: StemFile {
        file.name == entry.name and file.is_from(folder) and has_mistake(entry, file.header, bad)
      }
    }
  }
}

pub spec fn has_mistake(entry: sheet.Entry, header: Header, bad: sheet.BadLine) -> Bool {
  arrange.is_bad_ramp(bad, entry.ramps, header.sample_rate)
    or arrange.is_bad_play(bad, entry.plays, header)
}

spec fn is_listed(name: Str) -> Bool {
  any sheet.parse(_) returned entries {
    any entry in entries { entry.name == name }
  }
}

spec fn has_flaw(folder: Readable, name: Str, flaw: stem.Flaw) -> Bool {
  any stat: io.Stat {
    has_stat(folder, name, stat)
      and any Readable.read_bytes_at(asked, path, at, size) returned bytes {
        identical(asked, folder)
          and path == name
          and at == 0
          and size >= 16
          and stem.has_flaw(bytes, stat.size, flaw)
      }
  }
}

spec fn has_rate(folder: Readable, name: Str, sample_rate: Int) -> Bool {
  any Readable.read_bytes_at(asked, path, at, _) returned bytes {
    identical(asked, folder)
      and path == name
      and at == 0
      and bytes.size >= 16
      and little_endian(bytes[4..8]) == sample_rate
  }
}

spec fn is_irregular(folder: Readable, name: Str) -> Bool {
  any stat: io.Stat { has_stat(folder, name, stat) and stat.kind != :file }
}

// An input that changes.

// Whether the problem is that the sheet or a stem has changed, and it really has.
pub spec fn is_real_change(problem: Problem, session: Session, folder: Readable) -> Bool {
  (problem is :changed(name)
      and name == session.sheet_name
      and has_new_stat(folder, name, session.sheet_stat))
    or any source in session.sources { is_real_stem_change(problem, source.file, folder) }
}

// Whether the problem is that this stem has changed, and it really has.
pub spec fn is_real_stem_change(problem: Problem, file: StemFile, folder: Readable) -> Bool {
  problem is :changed(name)
    and name == file.name
    and (has_new_stat(folder, name, file.stat) or is_cut_short(file, folder))
}

spec fn has_new_stat(folder: Readable, name: Str, first: io.Stat) -> Bool {
  any found: io.Stat? { has_stat(folder, name, found) and found != first }
}

spec fn is_cut_short(file: StemFile, folder: Readable) -> Bool {
  any Readable.read_bytes_at(asked, path, at, size) returned bytes {
    identical(asked, folder)
      and path == file.name
      and bytes.size < size
      and at + size <= 16 + 3 * file.header.length
  }
}

// A mix that's too large.

// Whether a file that reaches the end of any play is within the cap. A whole stem is one play.
pub spec fn fits(opened: Session, format: Format, max_bytes: Int) -> Bool {
  format.size_of(0) <= max_bytes and every source in opened.sources {
    every play in source.playlist.plays {
      format.size_of(play.start + play.to - play.from) <= max_bytes
    }
  }
}

// Whether the problem is that a number of this mix's is too large for its four bytes in a WAV's
// header, and it really is.
pub spec fn is_real_overflow(problem: Problem, format: Format, header: Header) -> Bool {
  format is :wav and match problem {
    :too_long_for_wav(length) => length == header.length and wav.size_of(length) - 8 >= 1 << 32
    :too_fast_for_wav(rate) => rate == header.sample_rate and 3 * rate >= 1 << 32
    else => false
  }
}

// An output that's an input.

// Whether the problem is that the output is or may be an input, and the grants have shown as much.
pub spec fn is_real_clash(
  problem: Problem,
  landing: Landing,
  session: Session,
  stems: Readable,
  outputs: Readable,
) -> Bool {
  match problem {
    :output_is_input(name) => name == landing.name
      and (has_input_at(outputs, name, session) or has_namesake_in_save_folder(landing, stems))
    :output_may_be_input(name) => name == landing.name and not landing.namesakes.is_empty()
    else => false
  }
}

spec fn has_input_at(outputs: Readable, name: Str, session: Session) -> Bool {
  any found: io.Stat { has_stat(outputs, name, found) and is_input(session, found) }
}

// Only an input with just the output's file name counts, and not one that differs by case.
spec fn has_namesake_in_save_folder(landing: Landing, stems: Readable) -> Bool {
  landing.save_folder is some(save_folder) and any input in landing.namesakes {
    file_name(input.name) == file_name(landing.name) and any found: io.Stat {
      has_stat(stems, folder_name(input.name), found) and found.is_same_file(save_folder)
    }
  }
}

// What a grant has answered.

// Whether the folder has given these details for the file.
pub spec fn has_stat(folder: Readable, name: Str, stat: io.Stat?) -> Bool {
  any Readable.stat(asked, path) returned found {
    identical(asked, folder) and path == name and found == stat
  }
}

// Whether a read failed with this error, or the error says that a file is missing and it is.
pub spec fn is_read_error(error: io.Error) -> Bool {
  (any Readable.stat(_, _) failed found { found == error })
    or (any Readable.read_text(_, _, _) failed found { found == error })
    or (any Readable.read_bytes_at(_, _, _, _) failed found { found == error })
    or (error.reason is :missing
      and any Readable.stat(_, name) returned found { name == error.path and found is none })
}
