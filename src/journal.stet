// Keeps a wall in the host's folder. Each change is one record of rows, which a crash leaves whole
// or not at all. From time to time, the rows of the whole wall take the place of the records so
// far.
import bytes
import error
import io
import server/wal
import ./dictionary { Dictionary, Fingerprint }
import ./rows { Heading, Loader, Mark, Row, Unusable }
import ./stone { Rest }
import ./verse { Author }
import ./wall { Wall }

const log_name = "wall"

// The records are replaced once they take this many bytes, or as many as the whole wall did.
const min_growth = 256 << 10

pub unique type Journal {
  log: wal.BlockingLog,
  fingerprint: Fingerprint,  // of the word list
  saved: Mark,
  pub readonly unsaved_names: Set<Author> = Set(),
}

// Why a wall can't be kept in a folder, as the host is told.
pub type Unavailable = in_use | other_list | other_files | disk(error.Error)

pub Unavailable is Shown {
  fn text(self) -> LogLine {
    match self {
      :in_use => "another server is using the folder"
      :other_list => "the word list differs from the one that the wall was saved with"
      :other_files => "can't read a wall in the folder, which isn't empty either"
      :disk(cause) => "can't read or write the wall: {cause.detail()}"
    }
  }
}

// Whether the folder has no wall, and something that a person put there.
fn has_only_other_files(folder: Path) -> Bool {
  if not io.exists(folder) { return false }
  names = io.list_names(folder).filter(name => not name.starts_with(".") and name != "lost+found")
  not names.is_empty() and not names.any(name => name == "{log_name}.0" or name == "{log_name}.1")
}

fn load_record(edit loader: Loader, record: [u8]) {
  var at = 0
  while at < record.size {
    loader.add(bytes.try_decode_at<Row>(record, edit at) else fail Unusable.damaged)
  }
}

// Nothing in the folder is changed unless all of it could be loaded.
fn load(folder: Path, edit loader: Loader) -> wal.BlockingLog {
  is_foreign = has_only_other_files(folder) catch e { fail Unavailable.disk(e.error()) }
  if is_foreign { fail Unavailable.other_files }

  var problem: Unusable? = none
  wal.open_blocking(folder, log_name, record => {
    load_record(edit loader, record) catch e { problem = e }
    problem is none
  }) catch e {
    if problem == :other_list { fail Unavailable.other_list }
    fail if e.cause is :busy { Unavailable.in_use } else { Unavailable.disk(e) }
  }
}

// Returns the wall as it was last saved, or a new one, with nobody there.
pub fn open(folder: Path, take list: Dictionary, rest: Rest?) -> (Journal, Wall) {
  fingerprint = list.fingerprint()
  var loader = Loader.new(fingerprint)
  var log = load(folder, edit loader)
  log.set_checkpoint_size(min_growth)

  // Saving this also shows that the folder can be written.
  heading = Heading { fingerprint, forgotten_stanzas: 0, forgotten_lines: 0 }
  first: Row = if loader.has_begun { :restart } else { :heading(heading) }
  log.append(bytes.encode(first)) catch e { fail Unavailable.disk(e) }
  loader.add(first) catch _ { panic("a wall can begin, and then restart") }

  state = loader.finish(list, rest)
  var journal = Journal { log, fingerprint, saved: rows.mark(state) }
  journal.shorten_if_due(state)
  (journal, state)
}

// If this fails, that's logged, and the records so far stay in use.
fn Journal.shorten_if_due(edit self, state: Wall) {
  fingerprint = @fingerprint
  @log.checkpoint_if_due(put => rows.each_row(state, fingerprint, row => put(bytes.encode(row))))
}

pub fn Journal.note_name(edit self, author: Author) { @unsaved_names.add(author) }

// Returns once the wall would outlast a power cut.
pub fn Journal.save(edit self, state: Wall) {
  claim if succeeds { wal.BlockingLog.append returned _ }

  var record = List<u8>()
  rows.each_change(state, @saved, @unsaved_names.keys(), row => bytes.encode_to(row, edit record))
  @log.append(record)
  @saved = rows.mark(state)
  @unsaved_names.clear()
  @shorten_if_due(state)
}
