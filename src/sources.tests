import system { FakeDisk }
import ./windows { Window }

with Fs, Disk, FileInfo, FileControl = FakeDisk.new()

test "only two names for one unchanged file are hard links" {
  io.save("a", "text")
  io.save("copy", "text")
  file_details.make_hard_link("a", "link")
  file_details.make_hard_link("copy", "link to copy")
  first = Source.of("a").stamp
  expect first.is_hard_link_to(Source.of("link").stamp)
  expect not first.is_hard_link_to(Source.of("copy").stamp)

  io.open_to_write("a").add(", and more")
  expect not first.is_hard_link_to(Source.of("link").stamp)
}

test "snapshots that share an inode aren't hard links" {
  io.save("a", "text")
  alone = Source.of("a").stamp
  expect not alone.is_hard_link_to(alone)

  linked = Stamp { ..alone, linked: FileTime.from_seconds(1) }
  expect not linked.is_hard_link_to(Stamp { ..alone, linked: FileTime.from_seconds(2) })
}

// Snapshots can show different files with one inode, size and time.
test "a window tells files apart by their paths too" {
  io.make_folders("monday")
  io.save("monday/a", "text")
  file = Folder.open(Backup.find("monday"), "").file("a", Source.of("monday/a").stamp)
  lookalike = each(Source { ..file, backup: Frozen.of("tuesday") }, Source { ..file, name: "b" })
  var window = Window.holding(Frozen.of(lookalike), copy "next".bytes)
  expect window.read(Frozen.of(file), 0, 4) == "text".bytes
}

test "packed sources come back as they were" (files: List<(u8, Text, Size, Int, Int, Int)>) {
  given = files.map(((night, name, size, nanos, device, inode)) => {
    stat = io.Stat { kind: :file, size, modified: FileTime.from_nanos(nanos), device, inode }
    Source { backup: Frozen.of("./night{night % 3}"), name, stamp: Stamp { stat, linked: none } }
  })

  var packed = Packed.new(), ids = List<Size>()
  for file in given { ids.push(packed.add(file)) }
  for k, id in ids { expect packed.get(id).is_same(given[k]) }
}

test "a small file that has changed since it was looked up is an error" {
  io.make_folders("night")
  io.save("night/a", "text")
  folder = Folder.open(Backup.find("night"), "")
  file = folder.file("a", Source.of("night/a").stamp)
  expect folder.read_cached("a", file) == "text".bytes

  replacement: Str = each("tex", "next", "texts")
  io.save("night/a", replacement)
  expect folder.read_cached("a", file) fails io.Error { reason: :changed, .. }
}

test "a disk that's slow to answer is waited for" {
  io.make_folders("night")
  io.save("night/a", "text")
  folder = Folder.open(Backup.find("night"), "")
  Fs.read.answer_next(:timed_out)
  expect folder.read_cached("a", folder.file("a", Source.of("night/a").stamp)) == "text".bytes
}

test "what was listed as a file is left out if it's a link, and is an error if it's gone" {
  io.make_folders("night/folder")
  file_details.make_symlink("folder", "night/link")
  folder = Folder.open(Backup.find("night"), "")
  expect folder.stamp("link") is none
  expect folder.stamp("folder") fails io.Error { reason: :changed, .. }
  expect folder.stamp("gone") fails io.Error { reason: :missing, .. }
}

test "a file whose size can't be counted is an error" {
  io.make_folders("night")
  io.save("night/a", "")
  folder = Folder.open(Backup.find("night"), "")
  huge = Metadata { ..folder.details("a"), size: each((1 << 56) + 1, Int.max_value()) }

  FileInfo.stat_of.answer_next(:ok(huge))
  expect Source.of("night/a") fails io.Error { reason: :too_large, .. }

  FileInfo.stat.answer_next(:ok(huge))
  expect folder.stamp("a") fails io.Error { reason: :too_large, .. }
}

test "a small file's bytes are those of the night that it was looked up in" {
  Fs.write_file("night/a", "text")
  Fs.write_file("next/a", "next")
  folder = Folder.open(Backup.find("night"), "")
  file = folder.file("a", Source.of("night/a").stamp)
  expect io.swap("night", "next")
  expect folder.read_cached("a", file) == "text".bytes
}

test "no folder of a night is opened while another night has its name" {
  for file in ["night/sub/a", "next/sub/a"] { Fs.write_file(file, "text") }
  backup = Backup.find("night")
  name: Str = each("", "sub")
  expect io.swap("night", "next")
  expect Folder.open(backup, name) fails io.Error { path: "night", reason: :changed, .. }
  expect backup.check_in_place() fails io.Error { path: "night", reason: :changed, .. }
}

test "a new folder that gets a removed night's name and inode is another night" {
  io.make_folders("night")
  for created in [1, 2] {
    FileInfo.id_of.answer_next(:ok(unix.FileIdentity { mount: 1, created }))
  }

  expect Backup.find("night").check_in_place() fails io.Error { reason: :changed, .. }
}

test "a night is still in place if its link is made again, or it gains a file" {
  io.make_folders("night")
  file_details.make_symlink("night", "latest")
  backup = Backup.find("latest")
  io.remove("latest")
  file_details.make_symlink("/here/night", "latest")
  io.save("night/a", "text")
  backup.check_in_place()
}

test "a night whose full path can't be found is an error, since it may be a repeat" {
  io.make_folders("night")
  Disk.real_path.answer_next(:failed(:missing))
  expect Backup.find("night") fails io.Error { reason: :missing, .. }
}
