// The records folder, which only one screen at a time may write in.
import file_details
import io
import json
import ./logbook { Logbook }
import ./recheck_csv

const logbook_name = "logbook.json"
const list_name = "recheck.csv"

// The logbook is missing, so the recheck list may be the last copy of what it holds.
pub data ListWithoutLogbook {}

pub type SaveError = disk(io.Error) | replaced | overtaken

pub SaveError is Shown {
  fn text(self) -> LogLine {
    match self {
      :disk(error) => "{error}"
      :replaced => "the records folder has been replaced or moved"
      :overtaken => "logbook.json has decisions that this screen lacks"
    }
  }
}

pub type Records {
  path: Path,
  // The lock stays with this folder if another is put at `path`, so every write goes through it.
  folder: io.Folder,
  // What logbook.json may hold, as far as this screen knows. A save that fails leaves two.
  known: List<Logbook> = [],
}

pub fn Records.open(take path: Path) -> Records {
  folder = io.Folder.open_or_create(path)
  Records { path, folder }
}

// Both read and write the same folder, whatever each knows of its logbook.
pub spec fn Records.has_folder_of(self, other: Records) -> Bool {
  @path == other.path and identical(@folder, other.folder)
}

pub fn Records.lock(self) -> io.Lock { @folder.lock(0s) }

pub fn Records.is_list(self, file: Path) -> Bool { io.is_same_file(file, "{@path}/{list_name}") }

pub fn Records.load_logbook(edit self) -> Logbook {
  saved = @read(logbook_name) else {
    if not @is_list_empty() { fail ListWithoutLogbook {} }
    return Logbook.new()
  }

  log = json.decode_saved<Logbook>(saved)
  @known = [log]
  log
}

// Whether recheck.csv is missing, or has only its header and blank lines. A spreadsheet may have
// added a byte-order mark.
fn Records.is_list_empty(self) -> Bool {
  contents = @read(list_name) else return true
  header = recheck_csv.text_of(Logbook.new())
  text = contents.utf8() else return false
  text.trim_prefix("\u{feff}").lines().all(line => line.is_blank() or line == header.trim())
}

pub fn Records.save_logbook(edit self, log: Logbook) {
  // It's saved in this folder, as JSON that reads back as this logbook.
  claim if succeeds {
    any Records.write(used, name, contents) returned _ {
      used.has_folder_of(self) and name == logbook_name and json.means_as_saved(contents, log)
    }
  }

  claim before Records.write(_, _, _) { Records.check_logbook returned _ }

  @check_folder()
  @known = [@check_logbook(), log]
  @write(logbook_name, json.pretty(json.encode(log)))
  @known = [log]

  // If the folder was replaced meanwhile, the next start may not find this.
  @check_folder()
}

pub fn Records.save_list(self, listed: Str) {
  // It goes by the file, and never by what an earlier call wrote.
  claim if succeeds {
    (any Records.write(used, name, contents) returned _ {
      used.has_folder_of(self) and name == list_name and contents == listed.bytes
    })
      or any Records.read(used, name) returned some(contents) {
        used.has_folder_of(self) and name == list_name and contents == listed.bytes
      }
  }

  claim before Records.write(_, _, _) { Records.check_logbook returned _ }

  @check_folder()

  // A file that can't be read is written again, like one that's wrong.
  found = @read(list_name) catch _ { none }
  if found is some(contents) and contents == listed.bytes { return }

  _ = @check_logbook()
  @write(list_name, listed)
}

fn Records.check_folder(self) {
  (ours, there) = (@folder.stat(), io.stat(@path)) catch e { fail SaveError.disk(e) }
  is_same = ours is some(held) and there is some(named) and held.is_same_file(named)
  if not is_same { fail SaveError.replaced }
}

// Returns what logbook.json holds, unless another screen's decisions have been copied in, which no
// lock prevents. A file that's missing or damaged has none to lose.
fn Records.check_logbook(self) -> Logbook {
  contents = @read(logbook_name) catch e { fail SaveError.disk(e) }
  found = json.decode_saved<Logbook>(contents else return Logbook.new()) catch _ {
    return Logbook.new()
  }

  if not @known.any(log => log.has_decisions_of(found)) { fail SaveError.overtaken }
  found
}

// It's none if the file is missing.
fn Records.read(self, name: Str) -> List<u8>? {
  @folder.read(@target_of(name)) catch io.Error { reason: :missing, .. } { none }
}

fn Records.write(self, name: Str, contents: [u8]) {
  // It's saved in this folder, to last through a power cut.
  claim if succeeds {
    any io.Folder.save(folder, target, saved, _, is_durable) returned _ {
      identical(folder, @folder)
        and saved == contents
        and is_durable
        and any Records.target_of(_, named) returned found { named == name and found == target }
    }
  }

  @folder.save(@target_of(name), contents) catch e { fail SaveError.disk(e) }
}

// An open folder follows no link, but a record may be a link to another file in it.
fn Records.target_of(self, name: Str) -> Text {
  file_details.resolve_inside_text(@path, name, :follow)
}
