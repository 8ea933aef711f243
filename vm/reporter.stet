// The one way that a run gets to a visitor. Its `proved require` lines are what `run_each`
// promises.

import ./results { Run, Workload, report_of }

// Counts the runs that have been reported, out of all that are owed.
pub type Reporter { pub readonly count: Size, pub readonly owed: ProofOnly<Workload> }

pub fn Reporter.new(owed: ProofOnly<Workload>) -> Reporter { Reporter { count: 0, owed } }

internal inline fn Reporter.report<E>(edit self, run: Run, visit: fn(Run) fails E) fails E {
  // It's the next item's run, and has just the answers, ending and steps that the program gives it.
  proved require run.index == @count and @owed.accepts(@count, report_of(run))

  @count += 1
  visit(run)
}

internal fn Reporter.finish(self) {
  // No item has been left out.
  proved require @count == @owed.arrays.size
}
