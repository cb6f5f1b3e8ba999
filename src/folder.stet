// Finds the screens in a folder, which anyone may have filled.
import io

// `problems` has a message for each file or subfolder that had to be left out.
pub data Contents { names: List<Text>, problems: List<Text> }

fn visible_names(top: io.Folder, subfolder: Str) -> List<Text> {
  prefix = if subfolder.is_empty() { "" } else { "{subfolder}/" }
  top.list_names(subfolder).filter(name => not name.starts_with(".")).map(name => prefix + name)
}

// This doesn't use `walk`, which gives up on a whole folder if one entry can't be looked up.
fn find_files(top: io.Folder) -> Contents {
  var names = List<Text>(), problems = List<Text>(), waiting = visible_names(top, "")
  while waiting.pop() is some(name) {
    {
      stat = top.stat(name) else fail top.error(name, :missing)
      match stat.kind {
        :file => names.push(name)
        :folder => waiting.append(visible_names(top, name))
        :link => fail top.error(name, :link)
        else => fail top.error(name, :not_file)
      }
    } catch e {
      problems.push("{e}")
    }
  }

  names.sort_by(name => (name.lower_ascii(), copy name))
  Contents { names, problems }
}

// Lists the files in the folder and below it. It fails only if the folder itself can't be read.
pub fn load(path: Path) -> Contents { find_files(io.Folder.open_to_read(path)) }
