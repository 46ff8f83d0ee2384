// The association's folder. This is the only module that writes files.
import file_changes { Snapshot }
import io
import json
import ./mistake { Mistake }
import ./records { Records }
import ./register { Register }
import ./rules
import ./sheets

const records_name = "offers.json"
pub const letters_name = "letters.txt"

// Why a file can't be used. The message is for the administrator.
pub data FileProblem {
  message: Text,
  // This is true if files are no longer what this run has read, so that trying again won't help.
  is_change: Bool = false,
}

// How the file with this name is no longer what this run has read.
type Change = differs(Text) | unreadable(Text)

// One of the association's own files, as it was read at the start.
data Source { name: Text, text: Text }

// The folder, and what this run has seen of its files.
pub type Folder {
  pub readonly path: Path,
  sources: List<Frozen<Source>> = [],
  // What offers.json held when this run last read or saved it, if it has been there.
  known_records: Frozen<List<u8>?> = Frozen.of(none),
}
  // Nothing but loading or saving a file changes what it's compared with.
  claim every method except [load_register, parse_file] { identical(@sources, old @sources) }
  claim every method except [load_records, save_records] {
    identical(@known_records, old @known_records)
  }

pub fn Folder.new(path: Path) -> Folder { Folder { path } }

// Two administrators at once could give one household two offers, so the second is kept out.
pub fn lock(folder: Path) -> io.Lock {
  io.lock("{folder}/", wait: 0s) catch e {
    if e.reason is :busy {
      fail FileProblem { message: "someone else has this folder open" }
    }

    fail problem(e)
  }
}

fn records_path(folder: Path) -> Path { "{folder}/{records_name}" }

fn source_path(folder: Path, name: Str) -> Path { "{folder}/{name}" }

pub fn Folder.load_records(edit self) -> Records {
  // Only a file that isn't there counts as empty.
  claim if succeeds {
    io.read returned _ or io.read failed io.Error { reason: :missing, .. }
  }

  claim if succeeds {
    every io.read(path, _) returned saved {
      path == records_path(@path) and every records: Records {
        if json.means_as_saved(saved, records) { result == records }
      }
    }
  }

  // It only remembers what it has read.
  claim identical(@known_records, old @known_records)
    or any io.read(_, _) returned saved { @known_records.value == saved }

  saved = io.read(records_path(@path)) catch e {
    if e.reason is :missing { return Records { offers: [], exclusions: [], history: [] } }
    fail problem(e)
  }

  @known_records = Frozen.of(saved)
  json.decode_saved<Records>(saved) catch e {
    fail FileProblem { message: "{records_name} is damaged: {e}" }
  }
}

pub fn Folder.save_records(edit self, records: Records) {
  claim Snapshot.replace_if_unchanged.calls.size <= 1
  claim never uses files except [files.read, Snapshot.replace_if_unchanged]
  claim if succeeds {
    last Snapshot.replace_if_unchanged(_, path, saved, _) returned _
      and path == records_path(@path)
      and json.means_as_saved(saved, records)
  }

  // It only replaces a file that's missing, or holds what this run last read or saved.
  claim before Snapshot.replace_if_unchanged(found, path, _, _) {
    last file_changes.snapshot(from, _) returned latest
      and from == path
      and identical(latest, found)
      and (found.bytes is none or found.bytes == (old @known_records).value)
  }

  // It only remembers what it has written.
  claim fails and identical(@known_records, old @known_records)
    or any Snapshot.replace_if_unchanged(_, _, saved, _) returned _ {
      @known_records.value == saved
    }
    or any Snapshot.replace_if_unchanged(_, _, saved, _) failed _ { @known_records.value == saved }

  contents = json.pretty(json.encode(records)).into_bytes()
  path = records_path(@path)

  present = @check_records() catch change { fail changed([change]) }

  // The lock doesn't cover a copy that has taken the folder's place, so a second administrator may
  // be saving there. This takes turns with them.
  present.replace_if_unchanged(path, contents) catch io.Error(e) {
    if e.reason is :changed { fail changed([:differs(records_name)]) }

    // A save can fail after it has replaced the file, and that's no change by someone else.
    is_replaced = (io.read(path) == contents) catch _ { false }
    if is_replaced { @known_records = Frozen.of(contents) }
    fail problem(e)
  }

  @known_records = Frozen.of(contents)
}

pub fn Folder.save_letters(self, letters: Str) {
  claim before io.save(_, _, _) {
    last Folder.check_files(checked) returned _ and identical(checked, self)
  }

  @check_files()
  io.save("{@path}/{letters_name}", letters) catch e { fail problem(e) }
}

// Fails if offers.json or any of the association's files has changed, and names each that has.
pub fn Folder.check_files(self) {
  claim never uses files except [files.read]
  claim if succeeds {
    any file_changes.snapshot(path, _) returned found {
      path == records_path(@path) and (found.bytes is none or found.bytes == @known_records.value)
    }
  }

  claim if succeeds {
    every source in @sources {
      any io.read_text(path, _) returned text {
        path == source_path(@path, source.name) and text == source.text
      }
    }
  }

  var changes = List<Change>()
  _ = @check_records() catch change { changes.push(change) }
  for source in @sources {
    @check_source(source.value) catch change { changes.push(change) }
  }

  if not changes.is_empty() { fail changed(changes) }
}

// Fails unless offers.json is as this run left it, or is simply gone.
fn Folder.check_records(self) -> Snapshot {
  found = file_changes.snapshot(records_path(@path)) catch _ {
    fail Change.unreadable(records_name)
  }

  if found.bytes is not none and found.bytes != @known_records.value {
    fail Change.differs(records_name)
  }

  found
}

fn Folder.check_source(self, source: Source) {
  text = io.read_text(source_path(@path, source.name)) catch _ {
    fail Change.unreadable(source.name)
  }

  if text != source.text { fail Change.differs(source.name) }
}

fn changed(changes: [Change]) -> FileProblem {
  phrases = changes.map(change => match change {
    :differs(name) => "{name} has changed"
    :unreadable(name) => "{name} can't be read"
  })

  FileProblem { message: "{phrases.join(" and ")}, so quit and start again.", is_change: true }
}

fn problem(error: io.Error) -> FileProblem { FileProblem { message: "{error.unquoted()}" } }

pub fn Folder.load_register(edit self) -> Register {
  // Each file that it reads is remembered just as it was.
  claim every io.read_text(path, _) returned text {
    any source in @sources {
      path == source_path(@path, source.name) and source.text == text
    }
  }

  house_rules = @parse_file("rules.txt", text => rules.parse(text))
  homes = @parse_file("homes.csv", text => sheets.read_homes(text))
  households =
    @parse_file("applicants.csv", text => sheets.read_households(text, homes, house_rules))

  Register.new(house_rules, homes, households)
}

fn Folder.parse_file<T: Owned>(edit self, name: Str, parse: fn(Str) -> T fails Mistake) -> T {
  text = io.read_text(source_path(@path, name)) catch e { fail problem(e) }
  @sources.push(Frozen.of(Source { name, text }))
  parse(text) catch e { fail FileProblem { message: "{name}: {e.message}" } }
}
