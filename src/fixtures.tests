// Turns plain values into what the real code takes.
import io
import ./checksum
import ./ledger
import ./night_sets
import ./plain
import ./retention
import ./rules
import ./shares { Share }
import ./sources { Source }
import ./spans { Span }
import ./stitch

pub fn cut_rule(rule: plain.Rule) -> rules.CutRule {
  rules.CutRule {
    pattern: checksum.Pattern { bits: rule.bits, value: rule.pattern },
    sizes: stitch.Sizes { min: rule.min, max: rule.max },
  }
}

pub fn settings(
  rule: plain.Rule,
  layout: rules.Layout,
  mask: u64 = 0xffff_ffff_ffff_ffff,
) -> rules.Settings {
  fingerprinting = rules.Fingerprinting { seed: 1, quick_mask: mask, keyed_mask: mask }
  rules.Settings { rule: cut_rule(rule), layout, fingerprinting }
}

pub fn policy(given: plain.Policy) -> retention.Policy {
  retention.Policy {
    tiers: given.tiers.map(((count, step)) => retention.Tier { count, step }),
    pins: given.pins.map(number => number - 1),
  }
}

// Generates layouts that divide a small file into many parts.
pub data SmallLayout {
  read_size: u8,
  range_size: u8,
  probe_size: u8,
  searched_versions: u8,
  group_size: u8,
  large_backlog: u8,
}

pub fn SmallLayout.layout(self) -> rules.Layout {
  rules.Layout {
    read_size: 1 + 2 * Int(@read_size),
    range_size: 1 + 4 * Int(@range_size),
    probe_size: 1 + Int(@probe_size) % 32,
    searched_versions: 6 - @searched_versions % 6,
    group_size: 1 + @group_size % 3,
    large_backlog: 1 + @large_backlog % 8,
  }
}

pub fn plain_totals(nights: [List<List<u8>>], rule: plain.Rule) -> ledger.Totals {
  ledger.Totals {
    stored: List.filled_by(nights.size + 1, k => plain.stored_size(nights[..k], rule)),
    freeable: List.filled_by(nights.size + 1, k => plain.freeable_size(nights, k, rule)),
  }
}

pub fn shares_of(nights: [List<List<u8>>], rule: plain.Rule) -> List<Share> {
  plain.sizes_by_users(nights, rule).map((users, size) => {
    var runs = List<night_sets.Run>()
    for night in users { night_sets.add_night(edit runs, u32(night)) }
    Share { size, runs }
  })
}

pub fn offsets(found: [Span]) -> List<Int> {
  found.flat_map(span => {
    places = List.filled_by(span.last - span.first + 1, k => k)
    places.filter(k => k >= 64 or (span.gaps >> k) & 1 == 0).map(k => span.first + k)
  })
}

// Saves the files in `folder`, named 0, 1 and so on.
pub fn save(folder: Str, files: [List<u8>]) -> List<Source> {
  io.make_folders("./{folder}", durable: false)
  var saved = List<Source>()
  for index, bytes in files {
    path: Path = "./{folder}/{index}"
    io.save(path, bytes, durable: false)
    saved.push(Source.of(path))
  }

  saved
}
