// Carries out many runs of the same code side by side, one in each lane of a vector.
//
// The runs go together for as long as they take the same path, and each that traps drops out. Any
// other that parts from the rest is given up, for the interpreter to run by itself from the start.
// So the rare endings are only written once, and a run costs at most about twice what it would
// alone.

part riding

import cpu/simd512
import ./bytecode { Fault }
import ./code {
  Code, Location, Op, are_arrays_of, code_is_harmless, follow_trace, leave_trace, near_size,
  report_end, set_off,
}
import ./interpreter { Ending }
import ./meaning { arrays_for, item_at }
import ./op_meaning {
  Action, Core, action_of, ends_trace, has_result, source_of, target_of, trap_code,
}
import ./report { Report }
import ./results { Outcome, Record, Results, Workload, record_run }
import ./rows {
  Lanes, Near, Row, changes_only, compute, has_lane, lane_count, lane_of, lanes_where, number_in,
  part_count, row_of, take_first,
}

// An op on a Row takes about as long as this many on single numbers.
pub const fewest_lanes = 4

// The space for some runs.
pub type Team {
  // The frame is in two parts, so that an op's slots need no test.
  near: Box<Near>,
  far: List<Row>,
  outputs: List<Row> = [],
}

// `frame` has the code's constants.
pub simd fn Team.new(frame: [F64]) -> Team {
  claim result.size() >= frame.size
  claim every location, value in frame {
    every lane in 0..lane_count { identical(result.value(location, lane), value) }
  }

  simd512.enable()
  var near = Box.of([[[0.0; 8]; part_count]; near_size])
  for at, value in frame.first_items(near_size) { near.value[at] = row_of(value) }

  Team { near, far: frame[min(frame.size, near_size)..].map(value => row_of(value)) }
}

// Makes a run for each item, which is its last input. The others are in `common`. It puts the runs
// in the results from the record `first` on, and returns those that it gave up.
internal simd fn Team.run<n>(
  edit self,
  code: Code,
  common: [[F64]],
  items: [[F64; n]],
  max_steps: Size,
  first: Size,
  edit results: Results,
  work: ProofOnly<Workload>,
) -> Lanes {
  require 0 < items.size <= lane_count

  spec trip = Trip { code, work, first }
  proved require @fits(code) and trip.is_for(max_steps) and has_items(trip, common, items)
  proved require code.takes(common.size + 1) and first + items.size <= results.records.size
  claim never panics
  claim terminates
  claim @fits(code)
    and results.keeps(old results, work)
    and trip.is_settled(results, items.size, result)
  claim every lane in 0..lane_count { lane < items.size or not has_lane(result, lane) }

  simd512.enable()
  proof code_is_harmless(code)
  @start_runs(code)
  var running: Lanes = u32.max_value() >> (lane_count - items.size), start = 0, steps = 0
  var unsettled = running
  prove every lane in 0..lane_count { has_lane(running, lane) == (lane < items.size) } by {
    first_lanes(items.size)
  }

  prove every lane in 0..items.size { trip.rides(self, lane, 0, 0, 0) } by {
    mount(trip, self, lane)
  }

  while steps < max_steps and running.count_ones() >= fewest_lanes {
    invariant @fits(code)
      and results.keeps(old results, work)
      and trip.is_settled(results, items.size, unsettled)
    invariant are_below(running, items.size)
      and are_below(unsettled, items.size)
      and trip.all_ride(self, running, start, steps, 0)
    invariant steps >= 0
    decreases if running == 0 { 0 } else { max(max_steps - steps, 0) + 1 }

    spec (top, steps_at_top) = (start, steps)
    proof has_op_ahead(trip, self, running, start, steps, 0)
    for done, op in code.ops[start..] {
      invariant @fits(code)
        and results.keeps(old results, work)
        and trip.is_settled(results, items.size, unsettled)
      invariant are_below(running, items.size)
        and are_below(unsettled, items.size)
        and trip.all_ride(self, running, start, steps, done)
      invariant start == top
        and steps == steps_at_top
        and (running == 0 or top + done < code.ops.size)

      var leaving: Lanes = 0
      match op.kind {
        :jump => {
          proof all_jump(trip, self, running, start, steps, done)
          (start, steps) = (op.detail, steps + op.steps)
          break
        }
        :trap | :finish => {
          end = End.of(op)
          proof all_end(trip, self, running, start, steps, done, end)
          return unsettled
            & ~@settle(code, end, running, steps, max_steps, first, edit results, work)
        }
        else => {
          spec (before, were_running) = (self, running)
          leaving = @step(code, op, common, items, edit running, work, proof_only(first))
          proof all_step(trip, before, self, were_running, running, leaving, start, steps, done)
        }
      }

      leaving &= running
      proof has_op_ahead(trip, self, running & ~leaving, start, steps, done + 1)
      if leaving == 0 { continue }

      running &= ~leaving
      if trap_at(code, op.detail) is some(end) {
        proof all_end(trip, self, leaving, op.detail, steps + op.steps, 0, end)
        unsettled &= ~@settle(
          code,
          end,
          leaving,
          steps + op.steps,
          max_steps,
          first,
          edit results,
          work,
        )
      } else if leaving.count_ones() > running.count_ones() {
        (running, start, steps) = (leaving, op.detail, steps + op.steps)
        break
      }

      if running.count_ones() < fewest_lanes { return unsettled }
    }
  }

  unsettled
}

inline fn Team.start_runs(edit self, code: Code) {
  proved require @fits(code)
    and every location in code.carried { code.constant_at(location) is none }
  claim @fits(code)
    and @outputs.is_empty()
    and every location in code.carried { @is_zero(location) }

  @outputs.clear()
  for location in code.carried {
    if location < near_size {
      @near.value[location] = row_of(0.0)
    } else {
      @far[location - near_size] = row_of(0.0)
    }
  }
}

// Does an op that doesn't end its trace. It drops the runs that may have faulted, and returns those
// that leave the trace.
inline fn Team.step<n>(
  edit self,
  code: Code,
  op: Op,
  common: [[F64]],
  items: [[F64; n]],
  edit running: Lanes,
  work: ProofOnly<Workload>,
  first: ProofOnly<Int>,
) -> Lanes {
  spec trip = Trip { code, work, first }
  proved require not ends_trace(op)
    and has_items(trip, common, items)
    and are_below(running, items.size)
  proved require code.has_all_for(op)
    and code.takes(common.size + 1)
    and code.frame_size <= @size()
    and items.size <= lane_count
  claim never panics
  claim @has_changed(old self, op)
  claim every lane in 0..lane_count {
    if has_lane(running, lane) {
      has_lane(old running, lane)
        and trip.has_done(old self, self, op, lane, has_lane(result, lane))
    }
  }

  edit rows = @near.value
  match op.kind {
    :move => compute(edit rows, op, (a, _, _, _) => a)
    :negate => compute(edit rows, op, (a, _, _, _) => -a)
    :abs => compute(edit rows, op, (a, _, _, _) => a.abs())
    :floor => compute(edit rows, op, (a, _, _, _) => a.floor())
    :sqrt | :sqrt_last_a => {
      running &= ~lanes_where(rows[op.a], rows[op.a], (a, _) => a < 0.0)
      compute(edit rows, op, (a, _, _, _) => a.sqrt())
    }
    :add | :add_last_a => compute(edit rows, op, (a, b, _, _) => a + b)
    :subtract | :subtract_last_a | :subtract_last_b => compute(edit rows, op, (a, b, _, _) => a - b)
    :multiply | :multiply_last_a => compute(edit rows, op, (a, b, _, _) => a * b)
    :divide | :divide_last_a | :divide_last_b | :divide_prior_b => {
      running &= ~lanes_where(rows[op.a], rows[op.b], (_, b) => b == 0.0)
      compute(edit rows, op, (a, b, _, _) => a / b)
    }
    :min => compute(edit rows, op, (a, b, _, _) => min(a, b))
    :max => compute(edit rows, op, (a, b, _, _) => max(a, b))
    :add_product | :add_product_last_a | :add_product_last_c | :add_product_prior_c =>
      compute(edit rows, op, (a, b, c, _) => a + b * c)
    :subtract_product | :subtract_product_last_a | :subtract_product_last_c
      | :subtract_product_prior_c => compute(edit rows, op, (a, b, c, _) => a - b * c)
    :product_minus => compute(edit rows, op, (a, b, c, _) => b * c - a)
    :sum_of_products => compute(edit rows, op, (a, b, c, d) => a * b + c * d)
    :difference_of_products | :difference_of_products_last_a_b =>
      compute(edit rows, op, (a, b, c, d) => a * b - c * d)
    :load => running = load(code, op, common, items, running, edit rows)
    :size => {
      size = if is_item(code, op, common) { n } else { code.items(op.detail, common).size }
      rows[op.to] = row_of(F64(size))
    }
    :constant => rows[op.to] = row_of(op.number())
    :fetch => rows[op.to] = @far[op.detail - near_size]
    :stash => @far[op.detail - near_size] = rows[op.a]
    :output => @outputs.push(rows[op.a])
    :leave_if_less => return lanes_where(rows[op.a], rows[op.b], (a, b) => a < b)
    :leave_unless_less => return ~lanes_where(rows[op.a], rows[op.b], (a, b) => a < b)
    :leave_if_at_most => return lanes_where(rows[op.a], rows[op.b], (a, b) => a <= b)
    :leave_unless_at_most => return ~lanes_where(rows[op.a], rows[op.b], (a, b) => a <= b)
    :leave_if_equal => return lanes_where(rows[op.a], rows[op.b], (a, b) => a == b)
    :leave_unless_equal => return ~lanes_where(rows[op.a], rows[op.b], (a, b) => a == b)
    :jump | :trap | :finish => {}
  }

  0
}

// The trap or the finish that ends a trace, and where the number is if it's a trap.
data End { op: Op, number: Number }

type Number = constant(F64) | in_frame(Location)

inline fn End.of(op: Op) -> End { End { op, number: :in_frame(op.a) } }

// Returns the trap, if that's all that the trace at this address does. A trap whose number has no
// slot comes after an op that brings it to one, which the runs that stay mustn't do. So the number
// is read from where that op would get it.
inline fn trap_at(code: Code, address: Size) -> End? {
  first = code.ops[address]
  number: Number = match first.kind {
    :trap => return End.of(first)
    :constant => :constant(first.number())
    :fetch => :in_frame(first.detail)
    else => return none
  }

  op = try code.ops.get(address + 1)
  if op.kind is :trap and op.a == first.to { End { op, number } } else { none }
}

// Ends these runs, in a trace that they entered after this many steps. Returns the runs that it
// settled, which are none if the end is past their limit.
fn Team.settle(
  self,
  code: Code,
  end: End,
  lanes: Lanes,
  steps_before: Int,
  max_steps: Size,
  first: Size,
  edit results: Results,
  work: ProofOnly<Workload>,
) -> Lanes {
  proved require 0 <= steps_before <= 1 << 57
  proved require end.op.kind is :trap | :finish
    and code.has_all_for(end.op)
    and are_below(lanes, results.records.size - first)
  proved require @has_number(end.number)
  proved require steps_before + end.op.steps > max_steps or every lane in 0..lane_count {
    not has_lane(lanes, lane)
      or work.accepts(first + lane, @report_of(code, end, lane, steps_before + end.op.steps))
  }

  claim never panics
  claim results.keeps(old results, work)
  claim every lane in 0..lane_count {
    not has_lane(result, lane) or results.has_right(first + lane, work)
  }

  op = end.op
  steps = steps_before + op.steps
  if steps > max_steps { return 0 }

  output_count = @outputs.size
  if op.kind is :finish {
    results.outcomes.push(Outcome { ending: :finished, steps, output_count })
  }

  var left = lanes
  while left != 0 {
    invariant op.kind is :trap
      or identical(
        results.outcomes.last(),
        some(Outcome { ending: :finished, steps, output_count }),
      )
    invariant every lane in 0..lane_count {
      if has_lane(left, lane) {
        has_lane(lanes, lane)
      } else {
        not has_lane(lanes, lane)
          or (first + lane < results.records.size and results.has_right(first + lane, work))
      }
    }

    decreases left

    spec before = results
    lane = take_first(edit left)
    if op.kind is :trap {
      fault = Fault.trap(code.trap_codes[op.detail], @read(end.number, lane))
      results.outcomes.push(Outcome { ending: :fault(fault), steps, output_count })
    }

    results.records[first + lane] = Record {
      start: results.outputs.size,
      outcome: results.outcomes.size - 1,
    }

    @copy_outputs(lane, edit results.outputs)
    prove identical(results.report_at(first + lane), some(@report_of(code, end, lane, steps)))
    proof record_run(before, results, first + lane, work)
  }

  lanes
}

inline fn Team.read(self, number: Number, lane: Size) -> F64 {
  claim identical(result, @value_of(number, lane))

  match number {
    :constant(value) => value
    :in_frame(location) if location < near_size => lane_of(@near.value[location], lane)
    :in_frame(location) => lane_of(@far[location - near_size], lane)
  }
}

inline fn Team.copy_outputs(self, lane: Size, edit outputs: List<F64>) {
  proved require lane < lane_count
  claim identical(outputs, old outputs + @outputs_of(lane))

  for row in @outputs { outputs.push(lane_of(row, lane)) }
}

// Whether the op's array is the input that differs from one run to the next.
inline fn is_item(code: Code, op: Op, common: [[F64]]) -> Bool {
  code.arrays[op.detail] is :input(position) and position == common.size
}

// Returns the runs that had a good index.
inline fn load<n>(
  code: Code,
  op: Op,
  common: [[F64]],
  items: [[F64; n]],
  running: Lanes,
  edit rows: Near,
) -> Lanes {
  proved require are_below(running, items.size)
  claim changes_only(old rows, rows, op.to)
  claim every lane in 0..lane_count {
    if has_lane(result, lane) {
      has_lane(running, lane)
        and has_loaded(array_of(code, op, common, items[lane]), (old rows)[op.a], rows[op.to], lane)
    }
  }

  if running == 0 { return 0 }

  // Usually they all have the same index, which then needs only one test.
  index = lane_of(rows[op.a], running.trailing_zeros())
  is_shared = running & ~lanes_where(rows[op.a], rows[op.a], (a, _) => a == index) == 0
  prove every lane in 0..lane_count {
    if is_shared and has_lane(running, lane) { number_in(rows[op.a], lane) == index }
  }

  if is_shared and is_item(code, op, common) {
    at = bytecode.position(index, n) else return 0
    edit row = rows[op.to]
    for k, item in items {
      invariant k <= lane_count
        and every lane in 0..k { identical(number_in(row, lane), items[lane][at]) }

      lane_of(edit row, k) = item[at]
    }

    prove every lane in 0..lane_count {
      if has_lane(running, lane) {
        identical(
          item_at(items[lane], number_in((old rows)[op.a], lane)),
          item_at(items[lane], index),
        )
      }
    } by {
      equal_indexes(items[lane], number_in((old rows)[op.a], lane), index)
    }

    return running
  }

  if is_shared {
    array = code.items(op.detail, common)
    prove every lane in 0..lane_count {
      if has_lane(running, lane) {
        identical(item_at(array, number_in(rows[op.a], lane)), item_at(array, index))
      }
    } by {
      equal_indexes(array, number_in(rows[op.a], lane), index)
    }

    rows[op.to] = row_of(array[bytecode.position(index, array.size) else return 0])
    return running
  }

  var good = running, left = running
  while left != 0 {
    invariant changes_only(old rows, rows, op.to)
    invariant every lane in 0..lane_count {
      if has_lane(left, lane) {
        has_lane(running, lane)
          and identical(number_in(rows[op.a], lane), number_in((old rows)[op.a], lane))
      } else {
        not has_lane(good, lane)
          or (has_lane(running, lane)
            and has_loaded(
              array_of(code, op, common, items[lane]),
              (old rows)[op.a],
              rows[op.to],
              lane,
            ))
      }
    }

    decreases left

    k = take_first(edit left)
    array = if is_item(code, op, common) { items[k][..] } else { code.items(op.detail, common) }
    if bytecode.position(lane_of(rows[op.a], k), array.size) is some(at) {
      lane_of(edit rows[op.to], k) = array[at]
    } else {
      good &= ~(u32(1) << k)
    }
  }

  good
}
