// The command line. The comments on its fields are the text of --help.
import cli
import settings
import ./checksum
import ./retention { Policy, Positive, Tier }
import ./rules
import ./stitch

// Cuts backups into chunks by their content, and measures how much they share.
// A SIZE is in bytes, or has a unit, as in 64KiB or 4TB.
// With --output FILE, estimate and rotate save their report there instead of printing it.
pub data Options {
  min: ByteCount = ByteCount { bytes: 16 << 10 },  // the smallest chunk
  max: ByteCount = ByteCount { bytes: 256 << 10 },  // the largest chunk
  bits: checksum.PatternBits = 16,  // the pattern's length, so it shows about every 2^N bytes
  pattern: u32 = 1,  // cut where the checksum's top bits equal this
  jobs: Jobs?,  // use at most N cores
  command: Command,
}
  where 1 <= min.bytes <= max.bytes, "--min must be from 1 to --max",
    max.bytes <= stitch.largest_chunk, "--max must be at most 1GiB",
    Int(pattern) < 1 << bits, "--pattern doesn't fit in --bits"

pub type Command =
  | cuts(file: cli.File)               // print each chunk's offset and size
  | estimate(nights: Names, Estimate)  // measure backups, oldest first, each a file or a folder
  | rotate(nights: Names, Rotate)      // replay a rotation of backups, and delete nothing

pub spec fn Command.output(self) -> cli.File? {
  match self {
    :cuts(_) => none
    :estimate(_, wanted) => wanted.output
    :rotate(_, wanted) => wanted.output
  }
}

// The nights as they were typed, oldest first.
pub type Names = List<cli.File> where it.size > 0

// An option that's well formed, but doesn't suit the nights that were given.
pub table BadOption   | message: LogLine {
  plan_without_growth | "--plan needs at least two nights to measure growth"
  plan_too_short      | "--plan is less than the number of nights given"
  plan_too_long       | "--plan is so long that its size can't be counted"
  pin_too_high        | "--pin is over the number of nights given"
}

pub data Estimate {
  drive: ByteCount?,  // say whether the backups fit in this much space
  plan: Int?,         // predict the space for N nights in all, from the growth so far
  exact: Bool,        // print sizes as numbers of bytes
  output: cli.File?,  // don't print the report, but replace FILE with it once it's whole
}

pub Estimate is cli.Cli { drive as "--drive SIZE", output as "--output FILE" }

pub data Rotate {
  keep: List<Tiers>,  // as in 7,4x7: CxS keeps the newest C of nights 1, 1+S, 1+2S and so on
  pin: List<Pins>,    // never drop the nights with these numbers, as in 3,40
  drive: ByteCount?,  // say whether the rotation's peak fits in this much space
  exact: Bool,        // print sizes as numbers of bytes
  output: cli.File?,  // don't print the report, but replace FILE with it once it's whole
} where keep.size > 0, "--keep is needed"

pub Rotate is cli.Cli {
  keep as "--keep TIERS", pin as "--pin NUMBERS", drive as "--drive SIZE", output as "--output FILE"
}

// Returns none if a pin isn't the number of one of the nights. The user counts those from 1.
pub fn Rotate.policy(self, night_count: Size) -> Policy? {
  // No pin or tier is ignored.
  claim if result is some(policy) {
    (every pins in @pin {
      every number in pins.numbers { policy.pins.has(number - 1) }
    })
      and every kept in @keep {
        every tier in kept.tiers { policy.tiers.has(tier) }
      }
  }

  numbers = @pin.flat_map(pins => pins.numbers)
  if numbers.any(number => number > night_count) { return none }

  Policy { tiers: @keep.flat_map(kept => kept.tiers), pins: numbers.map(number => number - 1) }
}

pub type Jobs = Int where it >= 1

pub Options is cli.Cli {
  min as "--min SIZE", max as "--max SIZE", jobs as "-j --jobs", command as "COMMAND"
}

pub fn Options.cut_rule(self) -> rules.CutRule {
  rules.CutRule {
    pattern: checksum.Pattern { bits: @bits, value: @pattern },
    sizes: stitch.Sizes { min: @min.bytes, max: @max.bytes },
  }
}

pub data ByteCount { bytes: Int } where bytes >= 0

pub ByteCount is Shown {
  fn text(self) -> Text { "{@bytes}" }
}

pub ByteCount is FromText {
  misfit = "must be a size, such as 4096, 64KiB or 4TB"

  // Drives are sold in powers of 1,000, and reading 4TB as 4TiB would promise 10% too much room.
  fn read(text: Str) -> ByteCount? {
    ByteCount { bytes: try settings.SizeBase.decimal.parse_size(text) }
  }
}

pub data Tiers { tiers: List<Tier> }

pub Tiers is Shown {
  fn text(self) -> Text { @tiers.map(tier => "{tier.count}x{tier.step}").join(",") }
}

pub Tiers is FromText {
  misfit = "must be tiers of whole numbers from 1, such as 7,4x7,12x28"

  fn read(text: Str) -> Tiers? {
    var tiers = List<Tier>()
    for item in text.split(',') {
      (count, step) = item.cut('x')
      tiers.push(Tier { count: try read_positive(count), step: try read_positive(step else "1") })
    }

    Tiers { tiers }
  }
}

pub data Pins { numbers: List<Positive> }

pub Pins is Shown {
  fn text(self) -> Text { @numbers.map(number => "{number}").join(",") }
}

pub Pins is FromText {
  misfit = "must be numbers of nights, from 1, such as 3,40"

  fn read(text: Str) -> Pins? {
    var numbers = List<Positive>()
    for item in text.split(',') { numbers.push(try read_positive(item)) }

    Pins { numbers }
  }
}

// Every number that's beyond the nights means the same, so it's no loss to clamp a huge one.
fn read_positive(digits: Str) -> Positive? { Positive.of(try digits.bytes.parse_size_clamped()) }
