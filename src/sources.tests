import system { FakeDisk }

with Fs, Disk, FileInfo, FileControl = FakeDisk.new()

test "only two names for one unchanged file are hard links" {
  io.save("a", "text")
  io.save("copy", "text")
  file_details.make_hard_link("a", "link")
  file_details.make_hard_link("copy", "link to copy")
  first = Source.of("a")
  expect first.is_hard_link_to(Source.of("link"))
  expect not first.is_hard_link_to(Source.of("copy"))

  io.open_to_write("a").add(", and more")
  expect not first.is_hard_link_to(Source.of("link"))
}

test "snapshots that share an inode aren't hard links" {
  io.save("a", "text")
  alone = Source.of("a")
  expect not alone.is_hard_link_to(alone)

  linked = Source { ..alone, linked: FileTime.from_seconds(1) }
  expect not linked.is_hard_link_to(Source { ..alone, linked: FileTime.from_seconds(2) })
}
