// Carries out a run for each of many items, and reports them in order.

import parallel
import ./code { Code, code_is_harmless }
import ./interpreter { execute }
import ./lockstep { Team, fewest_lanes }
import ./meaning { arrays_for }
import ./results { Outcome, Record, Results, Run, Share, record_run }
import ./rows { Lanes, has_lane, lane_count, take_first }

// A core makes a share of the runs at a time, which is enough to pay for setting up its team.
const share_size = 512

// The results of two rounds are in memory at once, however many items there are.
const round_size = 16 * share_size

pub fn run_each<n, E>(
  code: Code,
  frame: [F64],
  common: [[F64]],
  items: [[F64; n]],
  max_steps: Size,
  visit: nonblocking fn(Run) fails E,
) fails E {
  proved require code.is_compiled() and code.fits(frame) and code.takes(common.size + 1)

  if items.size <= share_size {
    var results = Results.new(items.size)
    run_share(code, frame, common, items, max_steps, edit results)
    return results.report(0, visit)
  }

  // Each round is reported while the next is being run, and then they change places.
  var ready = List<Results>(), next = List<Results>(), reported = 0
  for round in items.chunks(round_size) {
    share_count = round.size.ceil_div(share_size)
    next.truncate(share_count)
    for _ in next.size..share_count { next.push(Results.new(share_size)) }

    (count, _) = parallel.both_complete(
      () => report_all(ready, reported, visit),
      () => next.parallel_each((at, edit results) => {
        run_share(code, frame, common, round.chunk_up_to(at, share_size), max_steps, edit results)
      }),
    )
    reported = count
    swap(edit ready, edit next)
  }

  _ = report_all(ready, reported, visit)
}

// Returns the index of the run after these.
fn report_all<E>(shares: [Results], first_index: Size, visit: nonblocking fn(Run) fails E) -> Size
    fails E {
  var index = first_index
  for results in shares {
    results.report(index, visit)
    index += results.records.size
  }

  index
}

fn run_share<n>(
  code: Code,
  frame: [F64],
  common: [[F64]],
  items: [[F64; n]],
  max_steps: Size,
  edit results: Results,
) {
  spec share = share_of(code, common, items, max_steps)
  proved require code.is_compiled() and code.fits(frame) and code.takes(common.size + 1)
  claim never panics
  claim terminates
  claim results.records.size == items.size
    and every at in 0..items.size { results.has_right(at, share) }

  results.restart(items.size)
  var alone = List<Size>()
  if items.size > 2 * fewest_lanes {
    var team = Team.new(frame[..code.frame_size])
    proof code_is_harmless(code)
    for group in 0..items.size.ceil_div(lane_count) {
      invariant every at in alone { at < items.size }
      invariant team.fits(code) and results.records.size == items.size
      invariant every at in 0..min(group * lane_count, items.size) {
        alone.has(at) or results.has_right(at, share)
      }

      first = group * lane_count
      given_up = team.run(
        code,
        common,
        items[first..min(first + lane_count, items.size)],
        max_steps,
        first,
        edit results,
        proof_only(share),
      )
      add_lanes(given_up, first, edit alone, proof_only(items.size))
      prove every at in first..min(first + lane_count, items.size) {
        has_lane(given_up, at - first) or results.has_right(first + (at - first), share)
      }
    }
  } else {
    alone = List<Size>.filled_by(items.size, at => at)
    prove every at in 0..items.size { alone[at] == at }
  }

  if alone.is_empty() { return }

  var scratch = copy frame, inputs = common + [items[0][..]]
  for done, at in alone {
    invariant code.fits(scratch)
      and inputs.size == common.size + 1
      and identical(inputs[..common.size], common)
    invariant results.records.size == items.size
    invariant every other in 0..items.size {
      results.has_right(other, share) or any i in done..alone.size { alone[i] == other }
    }

    spec before = results
    inputs[common.size] = items[at][..]
    prove identical(inputs, common + [items[at][..]])
    start = results.outputs.size
    (ending, steps) = execute(code, inputs, max_steps, edit scratch, edit results.outputs)
    results.records[at] = Record { start, outcome: results.outcomes.size }
    results.outcomes.push(Outcome { ending, steps, output_count: results.outputs.size - start })
    prove results.report_at(at) is some(report) and share.accepts(at, report)
    prove results.has_right(at, share)
    proof record_run(before, results, at, share)
  }
}

inline fn add_lanes(lanes: Lanes, first: Size, edit positions: List<Size>, limit: ProofOnly<Size>) {
  proved require every at in positions { at < limit }
  proved require every lane in 0..lane_count { not has_lane(lanes, lane) or first + lane < limit }
  claim every at in positions { at < limit }
  claim every at in old positions { positions.has(at) }
  claim every lane in 0..lane_count { not has_lane(lanes, lane) or positions.has(first + lane) }

  var left = lanes
  while left != 0 {
    invariant every at in positions { at < limit }
    invariant every lane in 0..lane_count { not has_lane(left, lane) or has_lane(lanes, lane) }
    invariant every at in old positions { positions.has(at) }
    invariant every lane in 0..lane_count {
      has_lane(left, lane) or not has_lane(lanes, lane) or positions.has(first + lane)
    }

    decreases left

    positions.push(first + take_first(edit left))
  }
}

spec fn share_of<n>(code: Code, common: [[F64]], items: [[F64; n]], max_steps: Size) -> Share {
  Share {
    blocks: code.origin.blocks,
    arrays: items.map(item => arrays_for(code.origin.sources, common + [item[..]])),
    max_steps,
  }
}
