// Carries out a run for each of many items, and reports them in order.

import ./bytecode { Fault }
import ./code { Code }
import ./interpreter { Ending, OutOfSteps, execute }
import ./lockstep { Team, fewest_lanes, lane_count, lane_of }

// One of the runs that Machine.run_each made.
pub type Run {
  // The position of its item.
  pub readonly index: Size,

  // What it output and how many instructions it began, whether or not it finished.
  pub readonly outputs: [F64],
  pub readonly steps: Int,
  ending: Ending,
}

// Returns or fails as Machine.run would have.
pub inline fn Run.answers(self) -> [F64] fails Fault | OutOfSteps {
  match @ending {
    :finished => @outputs
    :fault(fault) => fail fault
    :out_of_steps => fail OutOfSteps { max_steps: @steps }
  }
}

pub fn run_each<n, E>(
  code: Code,
  frame: [F64],
  common: [[F64]],
  items: [[F64; n]],
  max_steps: Size,
  visit: fn(Run) fails E,
) fails E {
  var worker = Worker.new(code, frame, items.size)
  for start in 0..items.size by share_size {
    worker.run(code, common, items[start..min(start + share_size, items.size)], max_steps)
    worker.report(start, visit)
  }
}

// How many runs a worker makes before they're reported.
const share_size = 512

// A run whose outputs end here in Worker.outputs, and start where the last one's ended.
data Record { end: Size, steps: Int, ending: Ending }

// The space for making runs, and what the latest ones did.
// It has no team if there are too few runs to pay for one.
type Worker { team: Team?, frame: List<F64>, outputs: List<F64> = [], records: List<Record> = [] }

fn Worker.new(code: Code, frame: [F64], run_count: Size) -> Worker {
  team = if run_count > 2 * fewest_lanes { some(Team.new(frame[..code.frame_size])) } else { none }
  Worker { team, frame: copy frame }
}

fn Worker.run<n>(edit self, code: Code, common: [[F64]], items: [[F64; n]], max_steps: Size) {
  @outputs.clear()
  @records.clear()
  @records.reserve(items.size)
  for group in items.chunks(lane_count) {
    if edit @team is some(team) { team.run(code, common, group, max_steps) }
    for k, item in group {
      lane = u32(1) << k
      if @team is some(team) and team.finished & lane != 0 {
        for row in team.outputs { @outputs.push(lane_of(row, k)) }
        @records.push(Record { end: @outputs.size, steps: team.progress.steps, ending: :finished })
      } else if @team is some(team) and team.trapped & lane != 0 {
        trap = team.traps[k]
        for row in team.outputs[..trap.progress.output_count] { @outputs.push(lane_of(row, k)) }
        ending = Ending.fault(:trap(trap.code, trap.detail))
        @records.push(Record { end: @outputs.size, steps: trap.progress.steps, ending })
      } else {
        (ending, steps) = execute(code, common + [item[..]], max_steps, edit @frame, edit @outputs)
        @records.push(Record { end: @outputs.size, steps, ending })
      }
    }
  }
}

inline fn Worker.report<E>(self, first_index: Size, visit: fn(Run) fails E) fails E {
  var start = 0
  for at, record in @records {
    visit(Run {
      index: first_index + at,
      outputs: @outputs[start..record.end],
      steps: record.steps,
      ending: record.ending,
    })

    start = record.end
  }
}
