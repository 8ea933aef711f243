// A list for each of the numbers from 0, all kept in one. It takes two allocations, however many
// lists there are.

pub type Groups<T: Plain> { starts: List<Size>, items: List<T> }

// Puts each item in the list that its pair names. They keep their order.
pub fn Groups.of(count: Size, pairs: [(Size, T)]) -> Groups<T> {
  var starts = List<Size>.filled(count + 1, 0)
  for (group, _) in pairs { starts[group] += 1 }
  for group in 0..count { starts[group + 1] += starts[group] }

  // Each start is at the end of its list now, and goes back as that's filled.
  var items = pairs.map(((_, item)) => item)
  for (group, item) in reverse pairs {
    starts[group] -= 1
    items[starts[group]] = item
  }

  Groups { starts, items }
}

pub inline fn Groups.at(self, group: Size) -> [T] { @items[@starts[group]..@starts[group + 1]] }
