import system { FakeDisk }
import tasks

with Fs, Disk, FileInfo, FileControl = FakeDisk.new()

test "each list gets a file of its own" {
  expect save_hosts("saved", ["a", "b"]) == "saved/hosts-1.txt"
  expect save_hosts("saved", ["c"]) == "saved/hosts-2.txt"
  expect io.read("saved/hosts-1.txt") == "a\nb\n" and io.read("saved/hosts-2.txt") == "c\n"
}

test "two viewers that save at once both keep their lists" {
  (first, second) = tasks.all(() => save_hosts("saved", ["a"]), () => save_hosts("saved", ["b"]))
  expect Fs.files[first] == "a\n" and Fs.files[second] == "b\n"
}

test "two viewers that copy one host's output at once both keep their copies" {
  (first, second) =
    tasks.all(() => save_output("saved", "web1", "a"), () => save_output("saved", "web1", "b"))
  expect Fs.files[first] == "a" and Fs.files[second] == "b"
}
