// Saves files for the user. Each gets a new number, since a second attempt may still be reading the
// last list.
import io
import ./fleet
import ./rules_file
import ./setup { Setup }

// Anybody is whoever the umask allows.
type Readers = anybody | owner

// Returns the file's path, to show.
fn save_numbered(
  folder: Path,
  stem: Str,
  extension: Str,
  contents: [u8],
  readers: Readers,
) -> Text {
  claim before io.save_new(_, saved, _) {
    readers == :anybody and saved == contents and not io.save_new returned _
  }

  claim before io.save_new_private(_, saved, _) {
    readers == :owner and saved == contents and not io.save_new_private returned _
  }

  claim if succeeds { io.save_new returned _ or io.save_new_private returned _ }

  io.make_folders(folder)
  var number = 0
  loop {
    number += 1
    name = "{stem}-{number}.{extension}"
    path: Path = "{folder}/{name}"
    {
      match readers {
        :anybody => io.save_new(path, contents)
        :owner => io.save_new_private(path, contents)
      }
    } catch io.Error { reason: :exists, .. } {
      continue
    }

    return path.display()
  }
}

// One name on each line, as pssh, clush and xargs read them.
pub fn save_hosts(folder: Path, names: [Text]) -> Text {
  proved require every name in names { fleet.is_one_line(name) }
  claim before io.save_new(_, saved, _) { saved == names.flat_map(name => name.bytes + "\n") }
  claim if succeeds { io.save_new returned _ }
  claim io.save_new_private never called

  save_numbered(folder, "hosts", "txt", names.map(name => "{name}\n").join(""), :anybody)
}

// A host's output may hold secrets, so only its owner can read the copy.
pub fn save_output(folder: Path, host: Str, output: [u8]) -> Text {
  claim before io.save_new_private(_, saved, _) { saved == output }
  claim if succeeds { io.save_new_private returned _ }
  claim io.save_new never called

  save_numbered(folder, host, "log", output, :owner)
}

pub fn save_rules(folder: Path, setup: Setup) -> Text {
  claim before io.save_new(_, saved, _) { saved == rules_file.contents_for(setup) }
  claim if succeeds { io.save_new returned _ }
  claim io.save_new_private never called

  save_numbered(folder, "rules", "txt", rules_file.contents_for(setup), :anybody)
}
