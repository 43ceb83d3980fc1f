import system { FakeDisk }
import ./catalog { Holders }
import ./fixtures
import ./plain
import ./shards { Table }

with Fs, Disk, FileInfo, FileControl = FakeDisk.new()
with Table = shards.empty(), Holders = sources.Packed.new()

test "the totals are the same whichever way the files are read" (
  parts: plain.FilesByNight,
  small: plain.SmallRule,
  is_cold: Bool,
) {
  nights = parts.map(files => files.map(file => plain.contents(file)))
  var measurer = Measurer.new(fixtures.settings(small.rule(), rules.Layout {}))
  var held = List<Held?>.filled(3, none)
  names = ["0", "1", "2"]
  for night, files in nights {
    saved = fixtures.save("night{night}", files)
    folder = Folder.open(sources.Backup.find("./night{night}"), "")
    wanted = List.filled_by(files.size, index => {
      name = names[index]
      Wanted { index, name, file: folder.file(name, saved[index].stamp) }
    })

    measurer.is_cold = is_cold
    measurer.add_night(edit held, folder, wanted, u32(night))
  }

  for last in take held {
    if last is some(file) { measurer.record(file) }
  }

  expect shards.totals(nights.size) == fixtures.plain_totals(nights, small.rule())
}
