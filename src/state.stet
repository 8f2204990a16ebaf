// The folder in which the relay keeps an open trial, copies of listings, and a log of its work.
import cores
import file_details
import io
import json { Json }
import system
import tasks

// This is on disk for as long as a trial is open.
pub data Record {
  original: Text,  // the listing from before the trial's first change, which a rollback restores
  previous: Text,  // the latest listing to show the trial's changes, apart from `change`
  change: Text,    // the latest line, if any, which may or may not have reached the unit
  stage: Stage = :unknown,
}

pub type Stage =
  | whole    // the unit is as the technician's lines and finished loads left it
  | partway  // a load or a rollback may have got some of the way from `previous`
  | unknown  // an older release wrote the record

Record is Json { is_saved = true }

pub type Problem = in_use | replaced | damaged(Text)

pub Problem is Shown {
  fn text(self) -> LogLine {
    match self {
      :in_use => "another relay is using this state folder"
      :replaced => "the state folder has been replaced by another"
      :damaged(path) => "{path} is damaged, so check the unit by hand, and then remove that file"
    }
  }
}

// A disk that hangs mustn't hold up a rollback for long.
const save_time = 30s
pub const brief_time = 2s

pub type State { folder: Path, lock: io.Lock }

pub fn State.open(folder: Path) -> State {
  system.private_file_modes()  // A configuration has keys and passwords in it.

  // A folder with a trial in it was synced before, and a failing sync mustn't stop the rollback.
  io.make_private_folders(folder, durable: not io.exists("{folder}/trial.json"))
  lock = io.lock("{folder}/", 0s) catch io.Error { reason: :busy, .. } { fail Problem.in_use }
  State { folder, lock }
}

fn State.record_path(self) -> Path { "{@folder}/trial.json" }

pub fn State.save(self, record: Record, limit: Duration = save_time) {
  // It succeeds only once the whole record has been written and synced.
  claim if succeeds { io.save returned _ }
  claim before io.save(_, contents, is_durable) {
    is_durable and contents == json.encode(record).bytes
  }

  @in_folder(limit, () => io.save(@record_path(), json.encode(record)))
}

pub fn State.load(self) -> Record? {
  // Only a missing file means that there's no trial.
  claim if succeeds and result is none { io.read failed io.Error { reason: :missing, .. } }

  saved = io.read(@record_path()) catch io.Error { reason: :missing, .. } { return none }
  json.decode<Record>(saved) catch json.Error(_) { fail Problem.damaged(@record_path().display()) }
}

// If this fails, the record may be gone all the same.
pub fn State.clear(self) {
  claim if succeeds { io.remove(durable: true) returned _ }

  @in_folder(save_time, () => io.remove(@record_path()))
}

pub data CopyEntry { name: Text, written: Moment }

const copy_suffix = ".cfg"

fn State.copies_path(self) -> Path { "{@folder}/copies" }

// Fails with `:exists` if the name is taken.
pub fn State.add_copy(self, name: Str, text: Str) {
  @write_copy(name, save_time, path => io.save_new_private(path, text))
}

pub fn State.replace_copy(self, name: Str, text: Str, limit: Duration = save_time) {
  @write_copy(name, limit, path => io.save_private(path, text))
}

fn State.write_copy(self, name: Str, limit: Duration, write: fn(Path) fails io.Error) {
  file_name = "{name}{copy_suffix}"
  @in_folder(limit, () => {
    // `make_private_folders` may write a warning, and so wait for a terminal that's frozen.
    io.make_folders(@copies_path())
    write("{@copies_path()}/{file_name}")
  })
}

// Returns none if it's missing. A `Folder` refuses a pipe, which could keep the relay waiting.
pub fn State.read_copy(self, name: Str) -> Text? {
  file_name = "{name}{copy_suffix}"
  @in_folder(save_time, () => {
    some(
      io.Folder.open_to_read(@copies_path()).read_text(file_name)
    ) catch io.Error { reason: :missing, .. } {
      none
    }
  })
}

pub fn State.list_copies(self) -> List<CopyEntry> {
  entries = @in_folder(save_time, () => {
    io.list(@copies_path()) catch io.Error { reason: :missing, .. } { [] }
  })

  entries.filter(entry => entry.stat.kind is :file).filter_map(entry => CopyEntry {
    name: try entry.name.strip_suffix(copy_suffix),
    written: entry.stat.modified.moment(),
  })
}

// The path may no longer lead to the folder that's locked, and a removal there would still succeed.
fn State.in_folder<R: Owned>(self, limit: Duration, work: fn() -> R fails io.Error) -> R {
  on_disk(limit, () => {
    found = file_details.metadata_of(io.Folder.open_to_read(@folder))
    if not found.is_same_file(file_details.metadata_of(@lock.file)) { fail Problem.replaced }
    work()
  })
}

pub fn State.log(self, message: Str) {
  now = Clock.now()
  lines = message.lines().map(line => "{now} {line}\n").join("")
  on_disk(brief_time, () => io.append_lines("{@folder}/log", lines))
}

// A time limit alone can't interrupt a call on a mount that has hung.
fn on_disk<R: Owned, E>(limit: Duration, work: fn() -> R fails E) -> R {
  tasks.limit_waits(limit, () => cores.without_blocking(work))
}
