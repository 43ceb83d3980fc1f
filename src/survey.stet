// Measures nights of backups.
import ./large_files { Series, Version }
import ./ledger { Totals }
import ./rules { Settings }
import ./shards { Nights, Table }
import ./sources

// What's in one night's backup. `skipped` counts its links, pipes, sockets and devices.
pub data Contents { file_count: Size = 0, size: Int = 0, skipped: Size = 0 }

pub data Survey { contents: List<Contents>, totals: Totals }

// The backups have to be given oldest first.
pub fn measure(backups: [Path], settings: Settings) -> Survey {
  // Measuring can take hours, so a mistyped name is reported before it starts.
  for backup in backups { sources.check_exists(backup) }

  var contents = List<Contents>(), files = Map<Text, Series>()
  for night, backup in backups {
    listing = sources.list(backup)
    nights = Nights { first: u32(night), last: u32(night) }
    var size = 0
    for name, file in listing.files {
      files.get_or_insert(name, []).push(Version { file: Frozen.of(file), nights })
      size += file.size()
    }

    contents.push(Contents { file_count: listing.files.size, size, skipped: listing.skipped })
  }

  var table = shards.empty()
  with Table = edit table {
    large_files.measure(files.values(), settings)
    Survey { contents, totals: shards.totals(backups.size) }
  }
}
