// Keeps the save from replacing the sheet or a stem, however they're moved or linked meanwhile.
//
// It isn't enough to look at what the output's name leads to. A save holds its folder open, and
// ends there even if that folder has been moved and the name now leads elsewhere. But it can only
// take an input from its place if the two have the same file name, so those inputs' folders are
// watched too.
import grants { Readable }
import io
import unicode
import ./problem { Problem }
import ./reasons { has_stat }
import ./session { Session }

// Where the save will end. Here and below, a folder is none if its grant doesn't show it.
pub type Landing {
  pub readonly name: Text,
  // The folder that the name led to just before the save, which the save then holds open.
  pub readonly save_folder: io.Stat?,
  pub readonly namesakes: List<Namesake>,
}

// An input that has the output's file name, or would on a disk that ignores case. `first_folder` is
// where it was just before the save.
pub data Namesake { name: Text, first_folder: io.Stat? }

// Call this just before the save of the file `name` in `outputs`.
pub fn Landing.new(session: Session, stems: Readable, outputs: Readable, name: Str) -> Landing
    fails io.Error {
  claim if succeeds { result.name == name and result.is_from(session, outputs) }
  claim if fails error { reasons.is_read_error(error) }

  namesakes = input_names(session)
    .filter(input => are_namesakes(input, name))
    .map(input => Namesake { name: input, first_folder: folder_of(stems, input) })
  Landing { name, save_folder: folder_of(outputs, name), namesakes }
}

// Fails unless the save is seen to be clear of each input that's still under its own name. Call it
// before the save begins and again before it ends, since the second call relies on the first.
pub fn Landing.check(self, session: Session, stems: Readable, outputs: Readable)
    fails Problem | io.Error {
  claim if succeeds { is_no_input(session, outputs, @name) }
  claim if fails Problem(problem) {
    reasons.is_real_clash(problem, self, session, stems, outputs)
  }

  claim if fails io.Error(error) { reasons.is_read_error(error) }

  if outputs.stat(@name) is some(existing) and is_in_session(session, existing) {
    fail Problem.output_is_input(@name)
  }

  // That settles it, as long as the name still leads to the save's folder.
  if compare(folder_of(outputs, @name), @save_folder) is :same { return }
  for input in @namesakes {
    folder_now = folder_of(stems, input.name)
    verdict = judge(
      with_save_folder: compare(folder_now, @save_folder),
      has_exact_name: file_name(input.name) == file_name(@name),
      with_first_folder: compare(folder_now, input.first_folder),
    )

    match verdict {
      :clear => {}
      :would_be_replaced => fail Problem.output_is_input(@name)
      :in_doubt => fail Problem.output_may_be_input(@name)
    }
  }
}

type Verdict = clear | would_be_replaced | in_doubt

// What the save would do to a namesake, going by how the folder that it's in now compares with the
// save's, and with the one that it was first in.
table judge(
  with_save_folder: Comparison,
  has_exact_name: Bool,
  with_first_folder: Comparison,
) -> Verdict {
  // The save changes no folder but its own.
  :different | _     | _                     => :clear
  // It's just where the save will put the mix.
  :same      | true  | _                     => :would_be_replaced
  // It was already beside the output when the name led to no input, so this disk minds case.
  :same      | false | :same                 => :clear
  // It may have come since, and this disk may ignore case.
  :same      | false | :different or :unseen => :in_doubt
  // It's still where it was when the name led to the save's folder, and to no input there.
  :unseen    | _     | :same                 => :clear
  // It may have been moved, and so may be in the save's folder by now.
  :unseen    | _     | :different or :unseen => :in_doubt
}

// Two folders are `:unseen` if either one is, and may then be the same or not.
type Comparison = same | different | unseen

fn compare(a: io.Stat?, b: io.Stat?) -> Comparison {
  (some(first), some(second)) = (a, b) else return :unseen
  if first.is_same_file(second) { :same } else { :different }
}

fn input_names(session: Session) -> List<Text> {
  [session.sheet_name] + session.sources.map(source => source.file.name)
}

// Whether a file is the sheet or one of its stems, under any name.
fn is_in_session(session: Session, stat: io.Stat) -> Bool {
  claim result == is_input(session, stat)

  session.sheet_stat.is_same_file(stat)
    or session.sources.any(source => source.file.stat.is_same_file(stat))
}

// The folder that a file is in, or none if it can't be seen. A grant always shows its own folder,
// but not what a link in it leads to, nor any subfolder once it's narrowed to names.
fn folder_of(grant: Readable, name: Str) -> io.Stat? fails io.Error {
  claim if succeeds and result is some(found) { has_stat(grant, folder_name(name), found) }
  claim if fails error { reasons.is_read_error(error) }

  found = try (grant.stat(folder_name(name)) catch io.Error { reason: :denied, .. } { none })
  if found.kind is :folder { found } else { none }
}

pub fn folder_name(name: Str) -> Str {
  if name.cut_last('/') is (above, some(_)) { above } else { "." }
}

pub fn file_name(name: Str) -> Str { name.cut_last('/').1 else name }

fn are_namesakes(a: Str, b: Str) -> Bool {
  unicode.name_key(file_name(a)) == unicode.name_key(file_name(b))
}

// The claims are written in these terms.

// Whether the output's grant has shown that neither the sheet nor a stem is under its name. It asks
// about the call itself, since the claims of `render` aren't proved if it goes through `has_stat`.
pub spec fn is_no_input(session: Session, outputs: Readable, name: Str) -> Bool {
  any Readable.stat(asked, path) returned found {
    identical(asked, outputs)
      and path == name
      and not (found is some(existing) and is_input(session, existing))
  }
}

pub spec fn is_input(session: Session, stat: io.Stat) -> Bool {
  ([session.sheet_stat] + session.sources.map(source => source.file.stat)).any(
    input => input.device == stat.device and input.inode == stat.inode
  )
}

// Whether the output's grant has shown this folder, and these are the session's own namesakes.
spec fn Landing.is_from(self, session: Session, outputs: Readable) -> Bool {
  (if @save_folder is some(found) { has_stat(outputs, folder_name(@name), found) })
    and every input in @namesakes {
      input_names(session).has(input.name) and is_named_like(input.name, @name)
    }
}

// The prover doesn't know that unicode.name_key always returns.
spec fn is_named_like(input: Str, name: Str) -> Bool {
  if are_namesakes(input, name) returns is_alike { is_alike }
}
