// Follows a folder that has a file for each host.
import crc
import io
import ./fleet { Fleet, HostId }

// These aren't part of a host's name. Any other ending may be, as in web1.example.com.
const extensions: List<Str> = [".log", ".out", ".txt"]

// `stat` is the file as it was when it was last read to the end. `checksum` is of the `offset`
// bytes that have been read.
type Progress { stat: io.Stat? = none, offset: Size = 0, checksum: u64 = 0 }

// `progress` is by host name. `warnings` says what was wrong at the last look.
pub type Watcher {
  folder: Path,
  progress: Map<Text, Progress> = Map(),
  pub readonly warnings: List<Text> = [],
}

// `stat` is none if the file couldn't be looked at.
type HostFile { name: Text, stat: io.Stat? }

pub fn Watcher.new(take folder: Path) -> Watcher { Watcher { folder } }

pub fn host_name(file: Str) -> Str {
  for extension in extensions {
    if file.strip_suffix(extension) is some(name) { return name }
  }

  file
}

// Brings the fleet up to date, and returns whether anything changed. It fails only if the folder
// can't be listed, and then leaves the fleet alone.
pub fn Watcher.poll(edit self, edit hosts: Fleet) -> Bool {
  // The view is only merged again after a change, so none may go unreported.
  claim if fails { identical(hosts, old hosts) } else { result or identical(hosts, old hosts) }

  @warnings.clear()
  files = @list_files()
  var has_changed = hosts.set_hosts(files.keys())
  @progress.retain((name, _) => files.has(name))

  for host in 0..hosts.hosts.size {
    invariant has_changed or identical(hosts, old hosts)

    name = copy hosts.hosts[host].name
    file = files[name]
    stat = file.stat else continue
    edit progress = @progress.get_or_insert(name, Progress {})
    if progress.stat == stat { continue }

    progress.catch_up("{@folder}/{file.name}", edit hosts, host, edit has_changed) catch e {
      @warnings.push("can't read {e.unquoted()}")
    }
  }

  has_changed
}

fn can_be_saved(name: Str) -> Bool {
  claim if result { fleet.is_one_line(name) }

  not name.chars.any(char => char.is_unsafe_to_print())
}

// By host name.
fn Watcher.list_files(edit self) -> Map<Text, HostFile> {
  claim if succeeds {
    every host, _ in result { fleet.is_one_line(host) }
  }

  var files = Map<Text, HostFile>()
  for name in io.list_names(@folder) {
    if name.starts_with(".") { continue }

    // A host whose file can't be read is still a host, and one that may need a second attempt.
    // One that has gone since the listing is dropped only when a listing no longer has it.
    var stat: io.Stat? = none
    {
      path: Path = "{@folder}/{name}"
      stat = io.stat(path) else fail io.error(path, :missing)
    } catch e {
      @warnings.push("can't read {e.unquoted()}")
    }

    if stat?.kind == :folder { continue }

    host = host_name(name)
    if stat is some(found) and found.kind != :file {
      @warnings.push("{name} is left out: it isn't a regular file")
    } else if not can_be_saved(host) {
      @warnings.push("{name} is left out: its name couldn't be saved as one line")
    } else if files.get(host) is some(first) {
      @warnings.push("{name} is left out: {first.name} is already that host's file")
    } else {
      files[host] = HostFile { name, stat }
    }
  }

  files
}

fn Progress.catch_up(
  edit self,
  path: Path,
  edit hosts: Fleet,
  host: HostId,
  edit has_changed: Bool,
) {
  claim has_changed or (not old has_changed and identical(hosts, old hosts))

  file = io.open(path)
  stat = file.stat()
  if not @is_continued_by(file, stat) {
    hosts.restart(host)
    self = Progress {}
    has_changed = true
  }

  // Stopping at this size keeps a host that never stops writing from holding up the rest.
  file.read_with(at: @offset, max_bytes: stat.size - @offset, chunk => {
    hosts.append(host, chunk)
    @offset += chunk.size
    @checksum = crc.crc64(@checksum, chunk)
    has_changed = true
  })

  @stat = stat
}

// Whether the file still begins with what's been read. It may have been emptied and have grown past
// its old size since, so that's all read again, which costs less than the merge that follows.
fn Progress.is_continued_by(self, file: io.File, stat: io.Stat) -> Bool {
  if stat.size < @offset { return false }
  var checksum: u64 = 0
  file.read_with(max_bytes: @offset, chunk => { checksum = crc.crc64(checksum, chunk) })
  checksum == @checksum
}
