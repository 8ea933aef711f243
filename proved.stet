// What's proved of calls that a user makes together, or with a closure of their own.

import ./vm/machine { Machine }

// run_each ends, whatever the program does, as long as `visit` does.
pub fn run_all<n>(machine: Machine, common: [[F64]], items: [[F64; n]], max_steps: Size) {
  require common.size + 1 == machine.input_count
  claim terminates
  claim never panics

  machine.run_each(common, items, max_steps, _ => {})
}
