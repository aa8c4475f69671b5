// Notices a sheet or a stem that changes during a render, by its size, its time or its identity.
import grants { Readable }
import io
import ./problem { Problem }
import ./reasons { has_stat }
import ./session { Session }

// A sheet that was still being written would be missing its end, and any input that has been saved
// again or moved might be under the output's name by now.
pub fn check_session(session: Session, folder: Readable) fails Problem | io.Error {
  claim if succeeds { is_unchanged(session, folder) }
  claim if fails Problem(problem) { reasons.is_real_change(problem, session, folder) }
  claim if fails io.Error(error) { reasons.is_read_error(error) }

  check_file(folder, session.sheet_name, session.sheet_stat)
  for source in session.sources { check_file(folder, source.file.name, source.file.stat) }
}

// `first` is from before anything was read from the file.
pub fn check_file(folder: Readable, name: Str, first: io.Stat) fails Problem | io.Error {
  if folder.stat(name) != first { fail Problem.changed(name) }
}

// Whether the folder has shown that each name that the mix was read from has the file that it had.
pub spec fn is_unchanged(session: Session, folder: Readable) -> Bool {
  has_stat(folder, session.sheet_name, session.sheet_stat)
    and every source in session.sources { has_stat(folder, source.file.name, source.file.stat) }
}
