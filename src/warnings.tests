import sim
import system { FakeDisk }
import ./samples { trio }

with Fs, Disk, FileInfo, FileControl = FakeDisk.new()

test "whatever the disk does, opening names the copy or says that it couldn't look" {
  var opened = archive.recall("band").0
  _ = opened.save(trio())
  Fs.files["band/copy-1/setup.json"] = []
  said = simulate(() => on_opening(opened, trio())) else panic("there's no warning")
  expect said.contains("copy-1") or said.contains("Can't look for copies")
}
