// Renders a folder of stems and a mix sheet into one mixed file. The arithmetic is fixed-point, so
// every machine writes the same bytes, whatever the block size. README.md has the formats.

pub module

must only panic explicitly

import grants { Readable, Writable }
import io
import ./bounce
import ./changes
import ./fixed
import ./format { Format, format_for }
import ./overwrite { Landing }
import ./plain
import ./problem
import ./reasons
import ./session { Session }
import ./sheet
import ./stem
import ./track { Track }

pub type Sample = fixed.Sample
pub type SampleRate = stem.SampleRate
pub type Stem = stem.Stem
pub type Levels = track.Levels

// A render fails with a Problem or an io.Error. The other types here are a Problem's details.
pub type Problem = problem.Problem
pub type BadLine = sheet.BadLine
pub type Mistake = sheet.Mistake
pub type BadStem = problem.BadStem
pub type Flaw = stem.Flaw
pub type DifferentRate = problem.DifferentRate
pub type OverCap = problem.OverCap

// The number of samples that are mixed at a time. It only affects speed and memory.
pub type BlockSize = bounce.BlockSize

// The one file that a render may write.
pub type Output { folder: Writable, pub readonly name: Text, pub readonly max_bytes: Size }

// Narrows the grant to the file `name`, and to `max_bytes` with its header. Give the cap here and
// not on the grant, since a grant doesn't tell its limit until a write has passed it.
pub fn Output.new(take folder: Writable, take name: Text, max_bytes: Size) -> Output {
  claim result.name == name and result.max_bytes == max_bytes

  Output { folder: folder.restrict_to([name]).with_max_file_size(max_bytes), name, max_bytes }
}

// `length` is the number of samples in the mix.
pub data Report { sample_rate: SampleRate, length: Size, levels: Levels }

// Mixes the stems that the sheet names, and saves the mix as a WAV if the output's name ends in
// ".wav", in capitals or not, and otherwise in the stems' own format. The output is replaced all at
// once, so it's never left with part of a mix.
pub fn render(
  stems: Readable,
  output: Output,
  sheet_name: Str = "mix.sheet",
  block_size: BlockSize = 65_536,
) -> Report fails Problem | io.Error uses files {
  spec due = format_for(output.name)

  // Whatever the block size, the file and the report are those of the plain loop's mix, as long as
  // the stems stay as they are. Even if they don't, the file has the size that its header gives.
  claim if succeeds {
    any Session.open(folder, name) returned opened {
      identical(folder, stems)
        and name == sheet_name
        and result.sample_rate == opened.header().sample_rate
        and result.length == opened.header().length
        and any bounce.write_mix(_, _, _, _, _) returned written {
          due.has_header(written.bytes, result.sample_rate, result.length)
            and written.bytes.size == due.size_of(result.length)
            and every tracks: List<Track> {
              if opened.holds(stems, tracks) {
                due.is_file_of(written.bytes, result.sample_rate, plain.mix(tracks).samples)
                  and result.levels == plain.mix(tracks).levels
              }
            }
        }
    }
  }

  claim Session.open.calls.size <= 1 and bounce.write_mix.calls.size <= 1

  // The only change to any file is one save of the output, and only of a mix that fits its cap.
  claim never uses files except [files.read, Writable.save_with]
  claim Writable.save_with.calls.size <= 1
  claim before Writable.save_with(folder, name, _) {
    identical(folder, output.folder)
      and name == output.name
      and any Session.open(_, _) returned opened { reasons.fits(opened, due, output.max_bytes) }
  }

  claim if succeeds { Writable.save_with returned _ }

  // A sheet that's refused leaves the old mix as it was, and so does a mix that no WAV can hold.
  claim if fails Problem(refusal) and refusal is :bad_sheet(_) | :no_stems {
    Writable.save_with never called
  }

  claim if fails Problem(refusal) and refusal is :too_long_for_wav(_) | :too_fast_for_wav(_) {
    Writable.save_with never called
  }

  // No write passes the cap, so the grant that Output.new narrowed has no cause to refuse one.
  claim before bounce.write_piece(written, more, _) { written.size + more.size <= output.max_bytes }

  // The output isn't the sheet or one of its stems.
  claim before Writable.save_with(_, _, _) {
    any Session.open(_, _) returned opened {
      overwrite.is_no_input(opened, output.folder.readable, output.name)
    }
  }

  // A mix is refused only for a reason that's true.
  claim if fails Problem(refusal) {
    reasons.is_justified(
      refusal, stems, sheet_name, output.folder.readable, output.name, output.max_bytes,
    )
  }

  claim if fails io.Error(error) { reasons.is_read_error(error) or Writable.save_with failed _ }

  // The inputs are checked for changes, and compared with the output again, after the last read and
  // before the old mix is replaced.
  claim if succeeds {
    any Session.open(_, _) returned opened {
      any check_last(checked, landing, folder, outputs) returned _ {
        identical(checked, opened)
          and identical(folder, stems)
          and identical(outputs, output.folder.readable)
          and landing.name == output.name
      }
    }
  }

  claim before Readable.read_bytes_at(_, _, _, _) { check_last never called }
  claim before check_last(_, _, _, _) { not Writable.save_with returned _ }

  session = Session.open(stems, sheet_name)
  header = session.header()
  format = Format.of_name(output.name)
  format.check(header)
  needed_bytes = format.file_size(header)
  if needed_bytes > output.max_bytes {
    fail Problem.over_cap(OverCap { needed_bytes, max_bytes: output.max_bytes })
  }

  landing = Landing.new(session, stems, output.folder.readable, output.name)
  landing.check(session, stems, output.folder.readable)

  var levels = Levels {}
  output.folder.save_with(output.name, write => {
    // The save only goes through if this succeeds. By then the sheet and the stems are still the
    // files that the output was compared with, and are still under their own names.
    claim if succeeds {
      after bounce.write_mix(_, _, _, _, _) returned _ { changes.is_unchanged(session, stems) }
    }

    // Nor does the output's name lead to one of them, as it may once a folder is moved or linked.
    claim if succeeds {
      after bounce.write_mix(_, _, _, _, _) returned _ {
        overwrite.is_no_input(session, output.folder.readable, landing.name)
      }
    }

    levels = bounce.write_mix(session, stems, format, block_size, write).levels
    check_last(session, landing, stems, output.folder.readable)
  })

  // These carry what write_mix claims past the save, for the first claim above.
  prove any bounce.write_mix(_, _, _, _, _) returned written {
    format.has_header(written.bytes, header.sample_rate, header.length)
      and written.bytes.size == format.size_of(header.length)
      and written.levels == levels
  }

  prove every bounce.write_mix(_, _, _, _, _) returned written {
    every tracks: List<Track> {
      if session.holds(stems, tracks) {
        format.is_file_of(written.bytes, header.sample_rate, plain.mix(tracks).samples)
          and written.levels == plain.mix(tracks).levels
      }
    }
  }

  Report { sample_rate: header.sample_rate, length: header.length, levels }
}

// The last look at the files, once the whole mix is written and before it replaces the old one.
fn check_last(session: Session, landing: Landing, stems: Readable, outputs: Readable)
    fails Problem | io.Error {
  claim if succeeds {
    changes.is_unchanged(session, stems) and overwrite.is_no_input(session, outputs, landing.name)
  }

  claim if fails Problem(problem) {
    reasons.is_real_change(problem, session, stems)
      or reasons.is_real_clash(problem, landing, session, stems, outputs)
  }

  claim if fails io.Error(error) { reasons.is_read_error(error) }

  changes.check_session(session, stems)
  landing.check(session, stems, outputs)
}
