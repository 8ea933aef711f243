// What some runs did, kept until they can be reported in order.

import ./bytecode { Block, Fault }
import ./interpreter { Ending, OutOfSteps }
import ./report { Report }

// One of the runs that Machine.run_each made.
pub type Run {
  // The position of its item.
  pub readonly index: Size,

  // What it output and how many instructions it began, whether or not it finished.
  pub readonly outputs: [F64],
  pub readonly steps: Int,
  ending: read Ending,
}

// Returns or fails as Machine.run would have.
pub inline fn Run.answers(self) -> [F64] fails Fault | OutOfSteps {
  claim if succeeds {
    report_of(self).ending is :finished and identical(result, @outputs)
  }

  claim if fails Fault(fault) { identical(report_of(self).ending, :fault(fault)) }
  claim if fails OutOfSteps(limit) {
    report_of(self).ending is :out_of_steps and limit.max_steps == @steps
  }

  match @ending {
    :finished => @outputs
    :fault(fault) => fail fault
    :out_of_steps => fail OutOfSteps { max_steps: @steps }
  }
}

// Runs that finish together share one of these.
pub data Outcome { ending: Ending, steps: Int, output_count: Size }

// Where a run's outputs start, and the position of its outcome.
pub data Record { start: Size, outcome: Size }

// There's a record for each run, in order. The other lists are in the order that the runs ended.
pub data Results { records: List<Record>, outcomes: List<Outcome>, outputs: List<F64> }

// It starts with room for this many runs of a typical program, and grows.
pub fn Results.new(run_count: Size) -> Results {
  var results = Results { records: [], outcomes: [], outputs: [] }
  results.records.reserve(run_count)
  results.outcomes.reserve(run_count / 2)
  results.outputs.reserve(2 * run_count)
  results
}

// Forgets the runs that it had, and makes a blank record for each of this many.
pub fn Results.restart(edit self, run_count: Size) {
  claim @records.size == run_count

  @records.clear()
  @records.grow_to(run_count, Record { start: 0, outcome: 0 })
  @outcomes.clear()
  @outputs.clear()
}

pub inline fn Results.run_at(self, at: Size, index: Size) -> Run {
  claim result.index == index and identical(@report_at(at), some(report_of(result)))

  record = @records[at]
  outcome = @outcomes[record.outcome]
  outputs = @outputs[record.start..record.start + outcome.output_count]
  Run { index, outputs, steps: outcome.steps, ending: outcome.ending }
}

pub spec fn report_of(run: Run) -> Report {
  Report { outputs: run.outputs, steps: run.steps, ending: run.ending }
}

// The claims about runs that are made together are written in terms of these definitions.

// Some runs that are to be made of one program, with the arrays that each of them has.
pub spec data Workload { blocks: List<Block>, arrays: List<List<List<F64>>>, max_steps: Int }

pub spec fn Workload.accepts(self, at: Int, report: Report) -> Bool {
  @arrays.get(at) is some(arrays) and report.is_right(@blocks, arrays, @max_steps)
}

pub spec fn Results.report_at(self, at: Int) -> Report? {
  record = try @records.get(at)
  outcome = try @outcomes.get(record.outcome)
  end = record.start + outcome.output_count
  if end > @outputs.size { return none }
  Report { outputs: @outputs[record.start..end], steps: outcome.steps, ending: outcome.ending }
}

pub spec fn Results.has_right(self, at: Int, work: Workload) -> Bool {
  opaque
  @report_at(at) is some(report) and work.accepts(at, report)
}

// Whether each record that was right still is.
pub spec fn Results.keeps(self, before: Results, work: Workload) -> Bool {
  @records.size == before.records.size
    and every at in 0..@records.size { not before.has_right(at, work) or @has_right(at, work) }
}

// Recording one run rightly doesn't spoil the others.
pub proof fn record_run(before: Results, after: Results, at: Int, work: Workload) {
  require before.outcomes.is_prefix_of(after.outcomes), before.outputs.is_prefix_of(after.outputs)
  require after.records.size == before.records.size
  require every other in 0..before.records.size {
    after.records[other] == before.records[other]
      or (other == at and after.report_at(at) is some(report) and work.accepts(at, report))
  }

  claim after.keeps(before, work)
}
