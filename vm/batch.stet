// Carries out a run for each of many items, and reports them in order.

import parallel
import ./code { Code }
import ./interpreter { execute }
import ./lockstep { Team, each_lane, fewest_lanes, lane_count }
import ./results { Outcome, Record, Results, Run }

// A core makes a share of the runs at a time, which is enough to pay for setting up its team.
const share_size = 512

// The results of two rounds are in memory at once, however many items there are.
const round_size = 16 * share_size

pub fn run_each<n, E>(
  code: Code,
  frame: [F64],
  common: [[F64]],
  items: [[F64; n]],
  max_steps: Size,
  visit: nonblocking fn(Run) fails E,
) fails E {
  proved require code.is_compiled() and code.fits(frame)

  if items.size <= share_size {
    var results = Results.new(items.size)
    run_share(code, frame, common, items, max_steps, edit results)
    return results.report(0, visit)
  }

  // Each round is reported while the next is being run, and then they change places.
  var ready = List<Results>(), next = List<Results>(), reported = 0
  for round in items.chunks(round_size) {
    share_count = round.size.ceil_div(share_size)
    next.truncate(share_count)
    for _ in next.size..share_count { next.push(Results.new(share_size)) }

    (count, _) = parallel.both_complete(
      () => report_all(ready, reported, visit),
      () => next.parallel_each((at, edit results) => {
        run_share(code, frame, common, round.chunk_up_to(at, share_size), max_steps, edit results)
      }),
    )
    reported = count
    swap(edit ready, edit next)
  }

  _ = report_all(ready, reported, visit)
}

// Returns the index of the run after these.
fn report_all<E>(shares: [Results], first_index: Size, visit: nonblocking fn(Run) fails E) -> Size
    fails E {
  var index = first_index
  for results in shares {
    results.report(index, visit)
    index += results.records.size
  }

  index
}

fn run_share<n>(
  code: Code,
  frame: [F64],
  common: [[F64]],
  items: [[F64; n]],
  max_steps: Size,
  edit results: Results,
) {
  proved require code.is_compiled() and code.fits(frame)

  results.restart(items.size)
  var alone = List<Size>()
  if items.size > 2 * fewest_lanes {
    var team = Team.new(frame[..code.frame_size])
    for first in 0..items.size by lane_count {
      group = items[first..min(first + lane_count, items.size)]
      given_up = team.run(code, common, group, max_steps, first, edit results)
      each_lane(given_up, lane => alone.push(first + lane))
    }
  } else {
    alone = List<Size>.filled_by(items.size, at => at)
  }

  if alone.is_empty() { return }

  var scratch = copy frame, inputs = common + [items[0][..]]
  for at in alone {
    invariant code.fits(scratch)

    inputs[common.size] = items[at][..]
    start = results.outputs.size
    (ending, steps) = execute(code, inputs, max_steps, edit scratch, edit results.outputs)
    results.records[at] = Record { start, outcome: results.outcomes.size }
    results.outcomes.push(Outcome { ending, steps, output_count: results.outputs.size - start })
  }
}
