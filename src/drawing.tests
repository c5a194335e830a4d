// If each search read all the earlier versions, this would pass stet's limit on a test's steps.
test "a progress bar's last version is found at once, however often it has been redrawn" {
  version = each("(Reading database ... 45%", "Receiving objects:  45% (540/1200)", "45%")
  line = "{version}\r".repeat(200_000)
  for end in version.size..line.size by version.size + 1 {
    expect last_version(line[..end]) == (end - version.size, end)
  }
}
