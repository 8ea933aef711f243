// What's proved of calls that a user makes together, or with a closure of their own.

import ./partial/evaluator { are_bound }
import ./specialiser { specialise }
import ./vm/bytecode { Block, Fault, Program, Source }
import ./vm/faithful { both_end_alike, ends_like, retraces }
import ./vm/interpreter { Ending, OutOfSteps }
import ./vm/machine { Machine, has_run }
import ./vm/meaning { Count, arrays_for, has_tables, inputs_before, items_for, run }
import ./vm/report { Report }

// The package's promise, from end to end. Specialise any program for any of its inputs, at any
// budget, and run both on machines. Unless one is stopped by max_steps, they give the same answers,
// bit for bit, and the same fault or none. `all` has every input, and `rest` has the unknown ones.
pub fn machines_agree(
  program: Program,
  known: [[F64]?],
  budget: Size,
  all: [[F64]],
  rest: [[F64]],
  max_steps: Size,
) -> ProofOnly<Bool> {
  claim if are_merged(all, known, rest) { result }

  special = specialise(program, known, budget).program
  var general = Machine.new(program), specialised = Machine.new(special)
  (a, b) = (attempt(edit general, all, max_steps), attempt(edit specialised, rest, max_steps))
  proof if are_merged(all, known, rest) and a is not :out_of_steps and b is not :out_of_steps {
    same_arrays(program.arrays, special.arrays, all, known, rest)
    arrays = arrays_for(program.arrays, all)
    reports_match(
      Report { outputs: general.outputs, steps: general.steps, ending: a },
      Report { outputs: specialised.outputs, steps: specialised.steps, ending: b },
      program.blocks,
      special.blocks,
      arrays,
      max_steps,
    )
  }

  proof_only(
    a is :out_of_steps
      or b is :out_of_steps
      or (identical(a, b) and identical(general.outputs, specialised.outputs))
  )
}

spec fn are_merged(all: [[F64]], known: [[F64]?], rest: [[F64]]) -> Bool {
  all.size == known.size and every at, input in known {
    identical(
      some(all[at]),
      if input is none { rest.get(unknowns_before(known, at)) } else { input },
    )
  }
}

spec fn unknowns_before(known: [[F64]?], at: Int) -> Int {
  known[..at.clamp(0, known.size)].count(input => input is none)
}

fn attempt(edit machine: Machine, inputs: [[F64]], max_steps: Size) -> Ending {
  claim has_run(machine, inputs, max_steps, result)
    and identical(machine.program, old machine.program)

  _ = machine.run(inputs, max_steps) catch e {
    return match e {
      Fault(fault) => :fault(fault)
      OutOfSteps(_) => :out_of_steps
    }
  }

  :finished
}

proof fn same_arrays(
  sources: [Source],
  bound: [Source],
  all: [[F64]],
  known: [[F64]?],
  rest: [[F64]],
) {
  require are_bound(bound, sources, known),
    are_merged(all, known, rest),
    known.size == inputs_before(sources, sources.size)
  claim identical(arrays_for(bound, rest), arrays_for(sources, all))
    and has_tables(arrays_for(sources, all), bound)

  prove every at in 0..sources.size {
    identical(items_for(bound, rest, at), items_for(sources, all, at))
  } by {
    count_unknowns(sources, bound, known, at)
  }
}

proof fn count_unknowns(sources: [Source], bound: [Source], known: [[F64]?], at: Int) {
  require are_bound(bound, sources, known),
    known.size == inputs_before(sources, sources.size),
    0 <= at <= sources.size
  claim inputs_before(bound, at) == unknowns_before(known, inputs_before(sources, at))

  if at > 0 { count_unknowns(sources, bound, known, at - 1) }
}

proof fn reports_match(
  a: Report,
  b: Report,
  original: [Block],
  rewritten: [Block],
  arrays: [List<F64>],
  max_steps: Int,
) {
  require retraces(rewritten, original, arrays, 1),
    a.ending is not :out_of_steps,
    b.ending is not :out_of_steps
  require a.is_right(original, arrays, max_steps), b.is_right(rewritten, arrays, max_steps)
  claim identical(a.ending, b.ending) and identical(a.outputs, b.outputs)

  prove every first: Count, second: Count {
    if a.describes(run(original, arrays, first.blocks), max_steps)
        and b.describes(run(rewritten, arrays, second.blocks), max_steps) {
      identical(a.ending, b.ending) and identical(a.outputs, b.outputs)
    }
  } by {
    (end, other) = (run(original, arrays, first.blocks), run(rewritten, arrays, second.blocks))

    // The original ends as the rewritten program did, and it can only end in one way.
    both_end_alike(rewritten, original, arrays, 1, other)
    faithful.ends_once(original, arrays, first.blocks, other)
  }
}

// run_each ends, whatever the program does, as long as `visit` does.
pub fn run_all<n>(machine: Machine, common: [[F64]], items: [[F64; n]], max_steps: Size) {
  require common.size + 1 == machine.input_count
  claim terminates
  claim never panics

  machine.run_each(common, items, max_steps, _ => {})
}
