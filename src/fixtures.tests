// Turns plain values into what the real code takes.
import io
import ./checksum
import ./plain
import ./rules
import ./sources { Source }
import ./stitch

pub fn cut_rule(rule: plain.Rule) -> rules.CutRule {
  rules.CutRule {
    pattern: checksum.Pattern { bits: rule.bits, value: rule.pattern },
    sizes: stitch.Sizes { min: rule.min, max: rule.max },
  }
}

// Saves the files in `folder`, named 0, 1 and so on.
pub fn save(folder: Str, files: [List<u8>]) -> List<Source> {
  io.make_folders("./{folder}", durable: false)
  var saved = List<Source>()
  for index, bytes in files {
    path: Path = "./{folder}/{index}"
    io.save(path, bytes, durable: false)
    saved.push(Source.of(path))
  }

  saved
}
