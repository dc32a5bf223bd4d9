import system

test "a folder that can't be listed gets a warning, since its pictures were saved"
    with Fs, Disk, FileInfo, FileControl = system.FakeDisk.new() {
  warn_of_leftovers("out", 1)
  expect Log.line.calls.size == 1
}
