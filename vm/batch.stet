// Carries out a run for each of many items, and reports them in order.

import parallel
import ./code { Code }
import ./interpreter { execute }
import ./lockstep { Team, fewest_lanes }
import ./meaning { arrays_for }
import ./reporter { Reporter }
import ./results { Outcome, Record, Results, Run, Workload, record_run }
import ./rows { Lanes, has_lane, lane_count, take_first }

// A core makes a share of the runs at a time, which is enough to pay for setting up its team.
const share_size = 512

// The results of two rounds are in memory at once, however many items there are.
const round_size = 16 * share_size

// What all the runs have in common: the code, a frame with its constants, and the inputs that come
// before an item.
pub type Loaded { pub readonly code: read Code, frame: [F64], pub readonly common: [[F64]] }
  claim @code.is_compiled() and @code.fits(@frame) and @code.takes(@common.size + 1)

internal inline fn Loaded.new(code: Code, frame: [F64], common: [[F64]]) -> Loaded {
  proved require code.is_compiled() and code.fits(frame) and code.takes(common.size + 1)

  Loaded { code, frame, common }
}

internal fn run_each<n, E>(
  loaded: Loaded,
  items: [[F64; n]],
  max_steps: Size,
  edit reporter: Reporter,
  visit: nonblocking fn(Run) fails E,
) fails E {
  spec all = workload_of(loaded, items, max_steps)
  proved require reporter.count == 0 and identical(reporter.owed, all)
  claim if succeeds {
    reporter.count == items.size and identical(reporter.owed, all)
  }

  if items.size <= share_size {
    var results = Results.new(items.size)
    run_share(loaded, items, max_steps, edit results)

    return report(results, edit reporter, visit)
  }

  // Each round is reported while the next is being run, and then they change places.
  var ready = List<Results>(), next = List<Results>()
  for number in 0..items.size.ceil_div(round_size) {
    invariant identical(reporter.owed, all)
      and are_ready(ready, reporter.count, min(number * round_size, items.size), all)

    first = number * round_size
    _ = parallel.both_complete(
      () => report_all(ready, first, edit reporter, visit),
      () => run_round(loaded, items, first, max_steps, edit next),
    )
    swap(edit ready, edit next)
  }

  report_all(ready, items.size, edit reporter, visit)
}

// Makes the runs of the round that starts at this item, a share on each core.
fn run_round<n>(
  loaded: Loaded,
  items: [[F64; n]],
  first: Size,
  max_steps: Size,
  edit shares: List<Results>,
) {
  spec all = workload_of(loaded, items, max_steps)
  proved require first < items.size
  claim never panics
  claim terminates
  claim are_ready(shares, first, min(first + round_size, items.size), all)

  end = min(first + round_size, items.size)
  share_count = (end - first).ceil_div(share_size)
  shares.truncate(share_count)
  for _ in shares.size..share_count { shares.push(Results.new(share_size)) }

  shares.parallel_each((at, edit results) => {
    invariant every earlier in 0..at {
      is_share(shares[earlier], first + earlier * share_size, end, all)
    }

    start = first + at * share_size
    run_share(loaded, items[start..min(start + share_size, end)], max_steps, edit results)
    prove every i in 0..results.records.size {
      results.report_at(i) is some(found) and all.accepts(start + i, found)
    }
  })
}

// Reports the runs up to the item `end`.
fn report_all<E>(
  shares: [Results],
  end: Size,
  edit reporter: Reporter,
  visit: nonblocking fn(Run) fails E,
) fails E {
  proved require are_ready(shares, reporter.count, end, reporter.owed)
  claim if succeeds {
    reporter.count == end and identical(reporter.owed, old reporter.owed)
  }

  for at, results in shares {
    invariant reporter.count == min(old reporter.count + at * share_size, end)
      and identical(reporter.owed, old reporter.owed)

    report(results, edit reporter, visit)
  }
}

inline fn report<E>(results: Results, edit reporter: Reporter, visit: fn(Run) fails E) fails E {
  proved require are_right(results, reporter.count, reporter.owed)
  claim if succeeds {
    reporter.count == old reporter.count + results.records.size
      and identical(reporter.owed, old reporter.owed)
  }

  for at in 0..results.records.size { reporter.report(results.run_at(at, reporter.count), visit) }
}

// Whether these are the right results of the runs from `first` to `end`, a share at a time.
spec fn are_ready(shares: [Results], first: Int, end: Int, all: Workload) -> Bool {
  first <= end
    and shares.size == (end - first).ceil_div(share_size)
    and every at, results in shares { is_share(results, first + at * share_size, end, all) }
}

spec fn is_share(results: Results, first: Int, end: Int, all: Workload) -> Bool {
  results.records.size == min(share_size, end - first) and are_right(results, first, all)
}

spec fn are_right(results: Results, first: Int, all: Workload) -> Bool {
  every at in 0..results.records.size {
    results.report_at(at) is some(found) and all.accepts(first + at, found)
  }
}

fn run_share<n>(loaded: Loaded, items: [[F64; n]], max_steps: Size, edit results: Results) {
  spec work = workload_of(loaded, items, max_steps)
  claim never panics
  claim terminates
  claim results.records.size == items.size
    and every at in 0..items.size { results.has_right(at, work) }

  (code, frame, common) = (loaded.code, loaded.frame, loaded.common)
  results.restart(items.size)
  var alone = List<Size>()
  if items.size > 2 * fewest_lanes {
    var team = Team.new(frame[..code.frame_size])
    for group in 0..items.size.ceil_div(lane_count) {
      invariant every at in 0..min(group * lane_count, items.size) {
        alone.has(at) or results.has_right(at, work)
      }

      first = group * lane_count
      given_up = team.run(
        code,
        common,
        items[first..min(first + lane_count, items.size)],
        max_steps,
        first,
        edit results,
        proof_only(work),
      )
      add_lanes(given_up, first, edit alone, proof_only(items.size))
    }
  } else {
    alone = List<Size>.filled_by(items.size, at => at)
  }

  if alone.is_empty() { return }

  var scratch = copy frame, inputs = common + [items[0][..]]
  for done, at in alone {
    invariant every other in 0..items.size {
      results.has_right(other, work) or any i in done..alone.size { alone[i] == other }
    }

    spec before = results
    inputs[common.size] = items[at][..]
    start = results.outputs.size
    (ending, steps) = execute(code, inputs, max_steps, edit scratch, edit results.outputs)
    results.records[at] = Record { start, outcome: results.outcomes.size }
    results.outcomes.push(Outcome { ending, steps, output_count: results.outputs.size - start })
    proof record_run(before, results, at, work)
  }
}

inline fn add_lanes(lanes: Lanes, first: Size, edit positions: List<Size>, limit: ProofOnly<Size>) {
  proved require every at in positions { at < limit }
  proved require every lane in 0..lane_count { not has_lane(lanes, lane) or first + lane < limit }
  claim every at in positions { at < limit }
  claim every at in old positions { positions.has(at) }
  claim every lane in 0..lane_count { not has_lane(lanes, lane) or positions.has(first + lane) }

  var left = lanes
  while left != 0 {
    invariant every lane in 0..lane_count { not has_lane(left, lane) or has_lane(lanes, lane) }
    invariant every lane in 0..lane_count {
      has_lane(left, lane) or not has_lane(lanes, lane) or positions.has(first + lane)
    }

    decreases left

    positions.push(first + take_first(edit left))
  }
}

spec fn workload_of<n>(loaded: Loaded, items: [[F64; n]], max_steps: Size) -> Workload {
  origin = loaded.code.origin
  Workload {
    blocks: origin.blocks,
    arrays: items.map(item => arrays_for(origin.sources, loaded.common + [item[..]])),
    max_steps,
  }
}
