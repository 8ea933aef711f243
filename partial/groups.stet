// A list for each of the numbers from 0, all kept in one. It takes two allocations, however many
// lists there are.

pub type Groups<T: Plain> { starts: List<Size>, items: List<T> }

// Puts each item in the list that its pair names. They keep their order.
pub fn Groups.of(count: Size, pairs: [(Size, T)]) -> Groups<T> {
  claim every group in 0..count { identical(result.list(group), members(pairs, group)) }

  var starts = List<Size>.filled(count + 1, 0)
  for at, (group, _) in pairs {
    invariant starts.size == count + 1
    invariant every g in 0..count + 1 { starts[g] == members(pairs[..at], g).size }

    starts[group] += 1
  }

  for group in 0..count {
    invariant starts.size == count + 1
    invariant every g in 0..count + 1 {
      starts[g] == members(pairs, g).size + if g <= group { start_of(pairs, g) } else { 0 }
    }

    starts[group + 1] += starts[group]
  }

  // Each start is at the end of its list now, and goes back as that's filled.
  var items = pairs.map(((_, item)) => item)
  for at, (group, item) in reverse pairs {
    invariant starts.size == count + 1 and items.size == pairs.size
    invariant every g in 0..count + 1 {
      starts[g] == start_of(pairs, g) + members(pairs[..at], g).size
    }

    invariant every g in 0..count + 1 { is_filled(items, pairs, g, starts[g]) }

    proof members_grow(pairs, at + 1, group)
    prove identical(members(pairs[..at + 1], group), members(pairs[..at], group) + [item])
    prove every g in 0..count + 1 {
      if g < group { start_of(pairs, g + 1) <= start_of(pairs, group) }
    } by {
      starts_rise(pairs, g + 1, group)
    }

    prove every g in 0..count + 1 {
      if g > group { start_of(pairs, group + 1) <= start_of(pairs, g) }
    } by {
      starts_rise(pairs, group + 1, g)
    }

    starts[group] -= 1
    items[starts[group]] = item
  }

  prove every g in 0..count + 1 { start_of(pairs, g) <= pairs.size } by { starts_fit(pairs, g) }
  Groups { starts, items }
}

pub inline fn Groups.at(self, group: Size) -> [T] {
  claim identical(result, @list(group))

  @items[@starts[group]..@starts[group + 1]]
}

// Unlike `at`, this has an answer for every group.
pub spec fn Groups.list(self, group: Int) -> [T] {
  if @starts.get(group) is some(start)
      and @starts.get(group + 1) is some(end)
      and start <= end <= @items.size {
    @items[start..end]
  } else {
    []
  }
}

// The items that are paired with this group, in order.
pub spec fn members<T: Exact>(pairs: [(Size, T)], group: Int) -> [T] {
  (named, item) = pairs.last() else return []
  members(pairs[..pairs.size - 1], group) + if named == group { [item] } else { [] }
}

spec fn start_of<T: Exact>(pairs: [(Size, T)], group: Int) -> Int {
  claim result >= 0

  if group <= 0 { 0 } else { start_of(pairs, group - 1) + members(pairs, group - 1).size }
}

// Whether the group's items are in place, from this position on.
spec fn is_filled<T: Exact>(items: [T], pairs: [(Size, T)], group: Int, from: Int) -> Bool {
  start = start_of(pairs, group)
  every at in max(from, start)..start + members(pairs, group).size {
    at < items.size and identical(items[at], members(pairs, group)[at - start])
  }
}

proof fn members_grow<T: Exact>(pairs: [(Size, T)], count: Int, group: Int) {
  require 0 <= count <= pairs.size
  claim members(pairs[..count], group).is_prefix_of(members(pairs, group))

  if count < pairs.size { members_grow(pairs[..pairs.size - 1], count, group) }
}

proof fn starts_rise<T: Exact>(pairs: [(Size, T)], low: Int, high: Int) {
  require low <= high
  claim start_of(pairs, low) <= start_of(pairs, high)
}

proof fn starts_fit<T: Exact>(pairs: [(Size, T)], group: Int) {
  claim start_of(pairs, group) == pairs.count(pair => pair.0 < group)
}
