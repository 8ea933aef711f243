// The memo, which numbers each version of a block in the order that it was first requested.
//
// A version is a block of the original, and what's known as it starts. Values that no path from
// there reads are left out, so that states which differ only in those share their code.

import ./words { Word, are_in_order }
import ./known { Fact, Known, is_key }
import ./passes { Passes }

pub type Version {
  pub readonly position: Size,

  // The loops that it was in when it was first requested. They aren't part of its key.
  pub readonly passes: Passes,

  // Its facts are this part of Memo.facts.
  start: Size,
  end: Size,
  hash: u64,
}

pub type Memo {
  versions: List<Version>,
  facts: List<Fact>,

  // A hash table of the versions' numbers plus 1. It's at most half full, and its size is a power
  // of two.
  buckets: List<Size>,
}
  claim every version in @versions { version.start <= version.end <= @facts.size }

// It starts with room for about this many versions, and grows.
pub fn Memo.new(expected: Size) -> Memo {
  claim result.keys().is_empty()

  var memo = Memo {
    versions: [],
    facts: [],
    buckets: List<Size>.filled(2 << expected.bit_width(), 0),
  }

  memo.versions.reserve(expected)
  memo.facts.reserve(8 * expected)
  memo
}

pub inline fn Memo.count(self) -> Size { @versions.size }

pub inline fn Memo.version(self, number: Size) -> Version {
  claim number < @keys().size and @key_of(result) == @keys()[number]

  @versions[number]
}

pub inline fn Memo.facts_of(self, version: Version) -> [Fact] {
  claim result == @key_of(version).facts

  @facts[version.start..version.end]
}

pub spec data Key { position: Int, facts: List<Fact> }

// Each version's key, by its number.
pub spec fn Memo.keys(self) -> [Key] {
  claim result.size == @versions.size
  claim every number, version in @versions { result[number] == @key_of(version) }

  @versions.map(version => @key_of(version))
}

pub spec fn Memo.key_of(self, version: Version) -> Key {
  is_inside = version.start <= version.end <= @facts.size
  Key {
    position: version.position,
    facts: if is_inside { @facts[version.start..version.end] } else { [] },
  }
}

// Returns the number of this block's version for what's known of its live registers.
pub inline fn Memo.request(
  edit self,
  position: Size,
  live: [Word],
  known: Known,
  passes: Passes,
) -> Size {
  claim @keys().get(result) is some(key)
    and key.position == position
    and (not are_in_order(live) or (is_key(key.facts, live) and known.has_key(key.facts, live)))

  // A later request never moves or changes a version that code already jumps to.
  claim (old @versions).is_prefix_of(@versions) and (old @facts).is_prefix_of(@facts)
  claim (old self).keys().is_prefix_of(@keys())
  claim @keys().size == (old self).keys().size
    or (@keys().size == result + 1 and result == (old self).keys().size)

  // The key is written where a new version's would go, and taken back if it's not new.
  start = @facts.size
  known.list_facts(live, edit @facts)
  var hash = mix(u64(position))
  for fact in @facts[start..] {
    hash +%= mix(fact.bits +% u64(fact.register.number) *% 0xd6e8_feb8_6659_fd93)
  }

  var bucket = first_bucket(hash, @buckets.size)
  for _ in 0..@buckets.size {
    if @buckets[bucket] == 0 { break }
    number = @buckets[bucket] - 1
    version = @versions[number]
    if version.hash == hash
        and version.position == position
        and @facts_of(version) == @facts[start..] {
      @facts.truncate(start)
      return number
    }

    bucket = (bucket + 1) & (@buckets.size - 1)
  }

  @versions.push(Version { position, passes, start, end: @facts.size, hash })
  @buckets[bucket] = @versions.size
  if 2 * @versions.size > @buckets.size { @buckets = buckets_for(@versions, 2 * @buckets.size) }
  @versions.size - 1
}

fn buckets_for(versions: [Version], size: Size) -> List<Size> {
  var buckets = List<Size>.filled(size, 0)
  for number, version in versions {
    var bucket = first_bucket(version.hash, size)
    for _ in 0..size {
      if buckets[bucket] == 0 { break }
      bucket = (bucket + 1) & (size - 1)
    }

    buckets[bucket] = number + 1
  }

  buckets
}

inline fn first_bucket(hash: u64, size: Size) -> Size { Int(mix(hash).mul_high(u64(size))) }

// A whole number's bits as a float are nearly all at the top, so both halves of the product are
// used.
inline fn mix(bits: u64) -> u64 {
  (bits *% 0x9e37_79b9_7f4a_7c15) ^ bits.mul_high(0x9e37_79b9_7f4a_7c15)
}
