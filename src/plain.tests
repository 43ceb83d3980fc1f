// Slow and obvious versions of the program's rules, and samples to try them on. They're written
// from README.md, and must not call the code that they check.
import random

fn next_sum(sum: u32, byte: u8) -> u32 { (sum +% u32(byte)) *% 0x9e37_79b2 }

// Returns every offset after which the checksum's top `bits` bits equal `pattern`.
pub fn candidates(bytes: [u8], bits: Int, pattern: u32) -> List<Int> {
  var found = List<Int>(), sum: u32 = 0
  for at, byte in bytes {
    sum = next_sum(sum, byte)
    if sum >> (32 - bits) == pattern { found.push(at + 1) }
  }

  found
}

pub data Rule { min: Int, max: Int, bits: Int, pattern: u32 }

// Cuts a file in a single pass.
pub fn chunks(bytes: [u8], rule: Rule) -> List<List<u8>> {
  var finished = List<List<u8>>(), chunk = List<u8>(), sum: u32 = 0
  for byte in bytes {
    chunk.push(byte)
    sum = next_sum(sum, byte)
    shows_pattern = sum >> (32 - rule.bits) == rule.pattern
    if chunk.size == rule.max or (chunk.size >= rule.min and shows_pattern) {
      finished.push(replace(edit chunk, []))
    }
  }

  if not chunk.is_empty() { finished.push(chunk) }
  finished
}

fn distinct_chunks(nights: [List<List<u8>>], rule: Rule) -> Set<List<u8>> {
  var found = Set<List<u8>>()
  for files in nights {
    for bytes in files { found.extend(chunks(bytes, rule)) }
  }

  found
}

fn size_of(stored: Set<List<u8>>) -> Int { stored.keys().sum(chunk => chunk.size) }

// Returns the bytes that it takes to store these nights, each a list of files, with every distinct
// chunk kept once.
pub fn stored_size(nights: [List<List<u8>>], rule: Rule) -> Int {
  size_of(distinct_chunks(nights, rule))
}

// Returns how much less it takes to store the nights without the oldest `count` of them.
pub fn freeable_size(nights: [List<List<u8>>], count: Size, rule: Rule) -> Int {
  stored_size(nights, rule) - stored_size(nights[count..], rule)
}

// Returns the total size of the distinct chunks that each list of nights has to itself.
pub fn sizes_by_users(nights: [List<List<u8>>], rule: Rule) -> Map<List<Int>, Int> {
  var users = Map<List<u8>, List<Int>>(), sizes = Map<List<Int>, Int>()
  for night, files in nights {
    for chunk in files.flat_map(bytes => chunks(bytes, rule)) {
      users.get_or_insert(chunk, []).push_unique(night)
    }
  }

  for chunk, its_users in users { sizes.get_or_insert(its_users, 0) += chunk.size }
  sizes
}

// Generates rules that make many chunks of a small file.
pub data SmallRule { min: SmallSize, spread: SmallSize, bits: FewBits, pattern: u8 }
pub type SmallSize = Int where 1 <= it <= 80
pub type FewBits = Int where 1 <= it <= 7

pub fn SmallRule.rule(self) -> Rule {
  Rule { min: @min, max: @min + @spread - 1, bits: @bits, pattern: @pattern % (1 << @bits) }
}

pub fn noise(seed: u64, size: Size) -> List<u8> {
  var rng = random.new(seed)
  List.filled_by(size, _ => u8(rng.below(256)))
}

pub fn zeros(size: Size) -> List<u8> { List.filled(size, u8(0)) }

// A part of a generated file. There are few seeds, so that parts often repeat.
pub type Part = noise(Seed, u8) | zeros(u8) | stripes(u8)
pub type Seed = u64 where it < 3
pub type Parts = List<Part> where it.size <= 6
pub type Files = List<Parts> where it.size <= 3
pub type FilesByNight = List<Files> where 1 <= it.size <= 4

// Returns the parts one after another, each `scale` times its size.
pub fn contents(parts: [Part], scale: Size = 1) -> List<u8> {
  parts.flat_map(part => match part {
    :noise(seed, size) => noise(seed, scale * size)
    :zeros(size) => zeros(scale * size)
    :stripes(size) => List.filled_by(scale * size, at => u8(at % 3))
  })
}

pub fn is_empty(night: [List<u8>]) -> Bool { night.all(file => file.is_empty()) }

// Generates versions of one file, each made from the one before by a few edits.
pub data History { first: Parts, nights: EditsByNight }
pub type EditsByNight = List<Edits> where it.size <= 4
pub type Edits = List<Edit> where it.size <= 3
pub type Edit = overwrite(u16, u8) | insert(u16, Part) | delete(u16, u8) | truncate(u16)

pub fn History.versions(self) -> List<List<u8>> {
  var bytes = noise(3, 300) + contents(@first), versions: List<List<u8>> = [bytes]
  for edits in @nights {
    for change in edits { bytes = edited(bytes, change) }
    versions.push(bytes)
  }

  versions
}

fn edited(bytes: [u8], change: Edit) -> List<u8> {
  (place, removed, added) = match change {
    :overwrite(place, byte) => (place, 1, List.filled(1, byte))
    :insert(place, part) => (place, 0, contents([part]))
    :delete(place, count) => (place, Int(count), zeros(0))
    :truncate(place) => (place, bytes.size, zeros(0))
  }

  at = Int(place) % (bytes.size + 1)
  bytes[..at] + added + bytes[min(at + removed, bytes.size)..]
}

// A rotation, as the user gives it. A tier is a count and a step, and nights are numbered from 1.
pub data Policy { tiers: List<(Int, Int)>, pins: List<Int> }

pub fn numbers(count: Size) -> List<Int> { List.filled_by(count, k => k + 1) }

pub fn Policy.keeps(self, number: Int, newest: Int) -> Bool {
  number == newest or @pins.has(number) or @tiers.any(((count, step)) => {
    var so_far = List<Int>()
    for night in 1..=newest by step { so_far.push(night) }
    so_far.last_items(count).has(number)
  })
}

pub fn Policy.is_filling(self, night_count: Int) -> Bool {
  @tiers.any(((count, step)) => night_count <= count * step)
}

pub data Row { new: Int, peak: Int, drops: List<Int>, freed: Int, stored: Int, alone: Int? = none }

pub fn Policy.replay(self, nights: [List<List<u8>>], rule: Rule) -> List<Row> {
  by_night = nights.map(files => distinct_chunks([files], rule))
  var rows = List<Row>(), on_drive = List<Int>()
  for newest in 1..=nights.size {
    before = used_by(on_drive, by_night)
    on_drive.push(newest)
    written = used_by(on_drive, by_night)
    drops = on_drive.filter(number => not @keeps(number, newest))
    on_drive.retain(number => not drops.has(number))
    left = used_by(on_drive, by_night)
    rows.push(Row {
      new: size_of(by_night[newest - 1].difference(before)),
      peak: size_of(written),
      drops,
      freed: size_of(written.difference(left)),
      stored: size_of(left),
    })
  }

  for number in on_drive {
    others = used_by(on_drive.filter(other => other != number), by_night)
    rows[number - 1].alone = size_of(by_night[number - 1].difference(others))
  }

  rows
}

fn used_by(on_drive: [Int], by_night: [Set<List<u8>>]) -> Set<List<u8>> {
  var used = Set<List<u8>>()
  for number in on_drive { used.add_all(by_night[number - 1]) }
  used
}

// Generates nights whose chunks come and go. Bit k of a night says whether it has the letter k.
pub type Letters = List<u8> where 1 <= it.size <= 16

// With this rule, each byte is a chunk.
pub const by_byte = Rule { min: 1, max: 1, bits: 1, pattern: 0 }

pub fn letter_files(nights: [u8]) -> List<List<List<u8>>> {
  nights.map(bits => ["abcdefgh".bytes.filter(letter => (bits >> (letter - 'a')) & 1 == 1)])
}

// Generates rotations that drop some of a few nights.
pub data SmallPolicy { tiers: SmallTiers, pins: FewPins }
pub type SmallTiers = List<(TierNumber, TierNumber)> where 1 <= it.size <= 3
pub type TierNumber = Int where 1 <= it <= 7
pub type FewPins = List<u8> where it.size <= 2

pub fn SmallPolicy.policy(self, night_count: Size) -> Policy {
  Policy {
    tiers: @tiers.map(((count, step)) => (Int(count), Int(step))),
    pins: @pins.map(pin => 1 + Int(pin) % night_count),
  }
}
