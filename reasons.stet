// What makes each refusal true, in terms of what the folder has answered. Only claims use these.
import grants { Readable }
import io
import ./arrange
import ./problem { Problem }
import ./session { Session }
import ./sheet
import ./source { StemFile }
import ./stem

// Whether the sheet or a stem that's on it really has this problem.
pub spec fn is_in_folder(problem: Problem, folder: Readable, sheet_name: Str) -> Bool {
  match problem {
    :bad_sheet(bad) =>
      (any sheet.parse(_) failed found { found == bad }) or is_misplaced(folder, bad)
    :no_stems => any sheet.parse(_) returned entries { entries.is_empty() }
    :bad_stem(bad) => is_listed(bad.name) and has_flaw(folder, bad.name, bad.flaw)
    :different_rate(odd) => odd.sample_rate != odd.expected
      and is_listed(odd.name)
      and has_rate(folder, odd.name, odd.sample_rate)
      and any sheet.parse(_) returned entries {
        entries.first() is some(first) and has_rate(folder, first.name, odd.expected)
      }
    :not_a_file(name) => (name == sheet_name or is_listed(name)) and is_irregular(folder, name)
    :changed(_) | :over_cap(_) | :output_is_input(_) | :output_may_be_input(_) => false
    :too_long_for_wav(_) | :too_fast_for_wav(_) => false
  }
}

// Whether this one file really has the problem.
pub spec fn is_in_file(problem: Problem, folder: Readable, name: Str) -> Bool {
  match problem {
    :bad_stem(bad) => bad.name == name and has_flaw(folder, name, bad.flaw)
    :not_a_file(refused) => refused == name and is_irregular(folder, name)
    else => false
  }
}

// Whether a ramp or a play has this mistake, going by the header of its stem.
spec fn is_misplaced(folder: Readable, bad: sheet.BadLine) -> Bool {
  any sheet.parse(_) returned entries {
    any entry in entries {
      any file: StemFile {
        file.name == entry.name and file.is_from(folder) and has_mistake(entry, file.header, bad)
      }
    }
  }
}

pub spec fn has_mistake(entry: sheet.Entry, header: stem.Header, bad: sheet.BadLine) -> Bool {
  arrange.is_bad_ramp(bad, entry.ramps, header.sample_rate)
    or arrange.is_bad_play(bad, entry.plays, header)
}

spec fn is_listed(name: Str) -> Bool {
  any sheet.parse(_) returned entries {
    any entry in entries { entry.name == name }
  }
}

spec fn has_flaw(folder: Readable, name: Str, flaw: stem.Flaw) -> Bool {
  any Readable.stat(asked, path) returned found {
    identical(asked, folder)
      and path == name
      and found is some(stat)
      and any Readable.read_bytes_at(source, file, at, size) returned bytes {
        identical(source, folder)
          and file == name
          and at == 0
          and size >= 16
          and stem.has_flaw(bytes, stat.size, flaw)
      }
  }
}

spec fn has_rate(folder: Readable, name: Str, sample_rate: Int) -> Bool {
  any Readable.read_bytes_at(asked, path, at, _) returned bytes {
    identical(asked, folder)
      and path == name
      and at == 0
      and bytes.size >= 16
      and little_endian(bytes[4..8]) == sample_rate
  }
}

spec fn is_irregular(folder: Readable, name: Str) -> Bool {
  any Readable.stat(asked, path) returned found {
    identical(asked, folder) and path == name and found is some(stat) and stat.kind != :file
  }
}

// Whether the problem is that the sheet or a stem has changed, and it really has.
pub spec fn is_session_change(problem: Problem, session: Session, folder: Readable) -> Bool {
  (problem is :changed(name)
      and name == session.sheet_name
      and has_new_stat(folder, name, session.sheet_stat))
    or any source in session.sources { is_change(problem, source.file, folder) }
}

// Whether the problem is that this stem has changed, and it really has.
pub spec fn is_change(problem: Problem, file: StemFile, folder: Readable) -> Bool {
  problem is :changed(name)
    and name == file.name
    and (has_new_stat(folder, name, file.stat) or is_cut_short(file, folder))
}

pub spec fn has_new_stat(folder: Readable, name: Str, first: io.Stat) -> Bool {
  any Readable.stat(asked, path) returned found {
    identical(asked, folder) and path == name and found != first
  }
}

spec fn is_cut_short(file: StemFile, folder: Readable) -> Bool {
  any Readable.read_bytes_at(asked, path, at, size) returned bytes {
    identical(asked, folder)
      and path == file.name
      and bytes.size < size
      and at + size <= 16 + 3 * file.header.length
  }
}

// Whether a read failed with this error, or the error says that a file is missing and it is.
pub spec fn is_read_error(error: io.Error) -> Bool {
  (any Readable.stat(_, _) failed found { found == error })
    or (any Readable.read_text(_, _, _) failed found { found == error })
    or (any Readable.read_bytes_at(_, _, _, _) failed found { found == error })
    or (error.reason is :missing
      and any Readable.stat(_, name) returned found { name == error.path and found is none })
}

// Whether the folder has given these details for the file.
pub spec fn has_stat(folder: Readable, name: Str, stat: io.Stat?) -> Bool {
  any Readable.stat(asked, path) returned found {
    identical(asked, folder) and path == name and found == stat
  }
}
