// Reads and draws the screens in a folder, which anyone may have filled.
import cores
import io
import ./groups { DrawnFile }
import ./screen_file

// A larger file could hold up the opening, or use up the memory. This much would have taken over an
// hour to arrive at 2400 baud.
const max_file_bytes = 1_000_000

// `problems` has an error for each file or subfolder that had to be left out.
pub data Contents { files: List<DrawnFile>, problems: List<io.Error> }

type Outcome = drawn(DrawnFile) | unreadable(io.Error)

fn visible_names(top: io.Folder, subfolder: Str) -> List<Text> {
  prefix = if subfolder.is_empty() { "" } else { "{subfolder}/" }
  top.list_names(subfolder).filter(name => not name.starts_with(".")).map(name => prefix + name)
}

// This doesn't use `walk`, which gives up on a whole folder if one entry can't be looked up.
fn find_files(top: io.Folder, edit problems: List<io.Error>) -> List<Text> {
  var names = List<Text>(), waiting = visible_names(top, "")
  while waiting.pop() is some(name) {
    {
      stat = top.stat(name) else fail top.error(name, :missing)
      match stat.kind {
        :file => names.push(name)
        :folder => waiting.append(visible_names(top, name))
        :link => fail top.error(name, :link)
        else => fail top.error(name, :not_file)
      }
    } catch e {
      problems.push(e)
    }
  }

  names.sort_by(name => (name.lower_ascii(), copy name))
  names
}

fn draw_file(top: io.Folder, name: Str) -> Outcome {
  bytes = top.read(name, max_bytes: max_file_bytes) catch e { return :unreadable(e) }
  pages = screen_file.draw(bytes) catch _ { return :unreadable(top.error(name, :too_large)) }
  :drawn(DrawnFile { name, pages })
}

// Draws the files in the folder and below it. It fails only if the folder itself can't be read.
pub fn load(path: Path) -> Contents {
  top = io.Folder.open_to_read(path)
  var files = List<DrawnFile>(), problems = List<io.Error>()
  names = find_files(top, edit problems)
  for outcome in take cores.map(names, name => draw_file(top, name)) {
    match take outcome {
      :drawn(file) => files.push(file)
      :unreadable(problem) => problems.push(problem)
    }
  }

  Contents { files, problems }
}
