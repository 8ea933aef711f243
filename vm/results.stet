// What some runs did, kept until they can be reported in order.

import ./bytecode { Fault }
import ./interpreter { Ending, OutOfSteps }

// One of the runs that Machine.run_each made.
pub type Run {
  // The position of its item.
  pub readonly index: Size,

  // What it output and how many instructions it began, whether or not it finished.
  pub readonly outputs: [F64],
  pub readonly steps: Int,
  ending: read Ending,
}

// Returns or fails as Machine.run would have.
pub inline fn Run.answers(self) -> [F64] fails Fault | OutOfSteps {
  match @ending {
    :finished => @outputs
    :fault(fault) => fail fault
    :out_of_steps => fail OutOfSteps { max_steps: @steps }
  }
}

// Runs that finish together share one of these.
pub data Outcome { ending: Ending, steps: Int, output_count: Size }

// Where a run's outputs start, and the position of its outcome.
pub data Record { start: Size, outcome: Size }

// There's a record for each run, in order. The other lists are in the order that the runs ended.
pub data Results { records: List<Record>, outcomes: List<Outcome>, outputs: List<F64> }

// It starts with room for this many runs of a typical program, and grows.
pub fn Results.new(run_count: Size) -> Results {
  var results = Results { records: [], outcomes: [], outputs: [] }
  results.records.reserve(run_count)
  results.outcomes.reserve(run_count / 2)
  results.outputs.reserve(2 * run_count)
  results
}

// Forgets the runs that it had, and makes a blank record for each of this many.
pub fn Results.restart(edit self, run_count: Size) {
  @records.clear()
  @records.grow_to(run_count, Record { start: 0, outcome: 0 })
  @outcomes.clear()
  @outputs.clear()
}

pub inline fn Results.report<E>(self, first_index: Size, visit: fn(Run) fails E) fails E {
  for at, record in @records {
    outcome = @outcomes[record.outcome]
    outputs = @outputs[record.start..record.start + outcome.output_count]
    visit(Run { index: first_index + at, outputs, steps: outcome.steps, ending: outcome.ending })
  }
}
