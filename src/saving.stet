// Saves pages as text, in the folder that the gallery was started from.
import file_details
import io
import system { FsError }
import ./grid { Grid }
import ./origin { Origin }
import ./plain_text

// This counts blank rows too. A few bytes can move the cursor down by millions of them, and each
// would be a line.
pub const max_height = 10_000

// After `unsynced` the whole text is in the file, but a power cut could undo the save.
pub type Outcome = saved | unsynced | too_tall | gallery_file | failed(FsError)

pub data Report { name: Text, outcome: Outcome }

// The gallery's folder. `path` led to it at the start, and may lead anywhere by now.
data Screens { path: Path, identity: io.Stat }

// Whether the visit began in the gallery's folder. It's settled once, since folders can move.
type Start = within | outside(Screens) | unknown(FsError)

// `saved` has the files that this visit wrote, as it left them.
pub type Saver { start: Start, saved: Map<Text, io.Stat> = Map() }
  claim every method { identical(@start, old @start) }

pub fn Saver.new(screens: Path) -> Saver {
  // A visit counts as outside only if it was found to be, and it then knows the screens by the path
  // that was given and the folder that was there.
  claim if result.start is :outside(known) {
    io.is_within(_, screens) returned false
      and known.path == screens
      and any io.stat(looked) returned found { looked == screens and found == known.identity }
  }

  claim result.saved.is_empty()

  Saver { start: find_start(screens) catch e { :unknown(e.reason) } }
}

fn find_start(screens: Path) -> Start {
  // package.stet doesn't allow a look at ".", so an unused name in it stands in.
  if io.is_within(draft_path(), screens) { return :within }
  identity = io.stat(screens) else fail io.error(screens, :missing)
  :outside(Screens { path: screens, identity })
}

pub fn Saver.save(edit self, drawn: Grid, source: Origin) -> Report {
  // A page is reported as saved only if its own text was written, under the name that's reported.
  claim if result.outcome is :saved | :unsynced {
    any Saver.write(_, name, text) returned outcome {
      name == result.name and text == plain_text.of(drawn) and outcome == result.outcome
    }
  }

  // This spells out README.md's limit, so that a change to the code's shows.
  claim (result.outcome is :too_tall) == (drawn.height() > 10_000)

  // If it isn't saved, no file was replaced.
  claim if result.outcome is not :saved | :unsynced { io.rename never returned _ }

  claim never uses files except [Saver.write]

  name = plain_text.name(source)
  if drawn.height() > max_height { return Report { name, outcome: :too_tall } }
  outcome = @write(name, plain_text.of(drawn)) catch e { :failed(e.reason) }
  Report { name, outcome }
}

spec fn was_found_as(file: Path, expected: io.Stat?) -> Bool {
  any io.stat_no_follow(looked) returned found { looked == file and found == expected }
}

// The system has said that their path leads to nothing or to something else, or can't be followed.
spec fn Screens.were_found_gone(self) -> Bool {
  leads_elsewhere = any io.stat(looked) returned found {
    looked == @path and (found?.device != @identity.device or found?.inode != @identity.inode)
  }

  leads_elsewhere or any io.stat(looked) failed problem {
    looked == @path and problem.reason is :denied | :not_folder | :invalid
  }
}

fn Saver.write(edit self, name: Str, text: Str) -> Outcome {
  claim if succeeds and result is :saved | :unsynced {
    any put_in_place(_, written) returned _ { written == text }
  }

  // It replaces only this visit's own saves, unless the visit began outside the screens. Even then
  // it replaces no other file that's within them now, so long as their path still leads to them.
  claim before io.rename(_, to, _) {
    io.stat_no_follow(to) returned none
      or was_found_as(to, old @saved.get(name))
      or (old @start is :outside(screens)
        and (io.is_within(to, screens.path) returned false or screens.were_found_gone()))
  }

  // Only a file that it has put in place counts as this visit's own.
  claim every other: Text {
    @saved.get(other) == old @saved.get(other)
      or (other == name
        and any put_in_place(_, _) returned written { @saved.get(other) == written })
  }

  // Nothing else changes a file that was there. Staging only makes a new one.
  claim never uses files except [files.read, io.stage, io.rename, io.remove, io.sync_parent]
  claim before io.remove(removed, _) { io.stage(at: removed) returned _ }

  // The ending is spelled out so that `stet check` can see that package.stet allows the path.
  path: Path = "./{name.trim_suffix(".txt")}.txt"
  if not @may_write(name, path) { return :gallery_file }
  @saved[name] = put_in_place(path, text)
  io.sync_parent(path) catch _ { return :unsynced }
  :saved
}

// Returns false if that could replace an original, since some screens end in .txt. It fails if it
// can't tell, or if what has the name isn't an ordinary file that can be written.
fn Saver.may_write(self, name: Str, path: Path) -> Bool {
  found = io.stat_no_follow(path) else return true
  check_replaceable(path)
  if @saved.get(name) == found { return true }
  match @start {
    :within => false
    // The starting folder may have been moved in since, which only the screens' path can show.
    :outside(screens) => not (screens.are_still_at_path() and io.is_within(path, screens.path))
    :unknown(reason) => fail io.error(path, reason)
  }
}

// Returns whether the path leads to the same folder as it did, and not just to one of that name.
fn Screens.are_still_at_path(self) -> Bool {
  // These errors say that the path is now a dead end: it goes through a folder that can't be
  // entered, a file or a loop of links. Any other, as from a failing disk, leaves open where it
  // leads, and so has to stop the save.
  found = io.stat(@path) catch io.Error { reason: :denied | :not_folder | :invalid, .. } { none }
  found is some(folder) and folder.is_same_file(@identity)
}

// A rename would replace a link or a write-protected file without complaint.
fn check_replaceable(path: Path) {
  found = file_details.metadata(path, follow: false) else return
  match found.kind {
    :file => if (found.mode & 0o222) == 0 { fail io.error(path, :denied) }
    :folder => fail io.error(path, :is_folder)
    :link => fail io.error(path, :link)
    else => fail io.error(path, :not_file)
  }
}

fn draft_path() -> Path { "./.saving-{Random.below(1 << 62)}.txt" }

// If this fails, the file is as it was. `io.save` can fail after it has replaced the file, and
// gives a long name a draft that package.stet's `*.txt` doesn't allow.
fn put_in_place(path: Path, text: Str) -> io.Stat {
  // The file is only ever replaced by one that has the whole text, and has been synced.
  claim before io.rename(from, to, _) {
    to == path and any io.stage(_, staged, at, durable) returned _ {
      staged == text.bytes and at == from and durable
    }
  }

  claim succeeds == (io.rename returned _)

  // The result describes the new file.
  claim if succeeds {
    any io.stat(looked) returned found { found == result and io.rename(looked) returned _ }
  }

  draft = draft_path()
  io.stage(path, text, at: draft)
  {
    written = io.stat(draft) else fail io.error(draft, :missing)
    io.rename(draft, path, durable: false)
    written
  } catch e {
    as_cleanup(() => io.remove(draft)) catch _ {}  // `e` is the failure to report.
    fail e
  }
}
