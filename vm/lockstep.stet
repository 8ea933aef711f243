// Carries out many runs of the same code side by side, one in each lane of a vector.
//
// The runs go together for as long as they take the same path, and each that traps drops out. Any
// other that parts from the rest is given up, for the interpreter to run by itself from the start.
// So the rare endings are only written once, and a run costs at most about twice what it would
// alone.

import cpu/simd512
import ./bytecode { ArrayId, Fault }
import ./code { Code, Op, near_size }
import ./results { Outcome, Record, Results }

pub const lane_count = 32

// One number for each run. A frame of these has the same layout as a single run's.
//
// It's in parts of eight lanes, since the compiler keeps one of those in registers.
type Row = [[F64; 8]; part_count]

const part_count = lane_count / 8

inline fn lane_of(row: Row, lane: Size) -> edit F64 { row[lane / 8][lane % 8] }

type Near = [Row; near_size]

// A bit for each run.
pub type Lanes = u32

// An op on a Row takes about as long as this many on single numbers.
pub const fewest_lanes = 4

// The space for some runs.
pub type Team {
  // The frame is in two parts, so that an op's slots need no test.
  near: Box<Near>,
  far: List<Row>,
  outputs: List<Row> = [],
}

// `frame` has the code's constants.
pub simd fn Team.new(frame: [F64]) -> Team {
  simd512.enable()
  var near = Box.of([[[0.0; 8]; part_count]; near_size])
  for at, value in frame.first_items(near_size) { near.value[at] = row_of(value) }
  Team { near, far: frame[min(frame.size, near_size)..].map(value => row_of(value)) }
}

// Makes a run for each item, which is its last input. The others are in `common`. It puts the runs
// in the results from the record `first` on, and returns those that it gave up.
pub simd fn Team.run<n>(
  edit self,
  code: Code,
  common: [[F64]],
  items: [[F64; n]],
  max_steps: Size,
  first: Size,
  edit results: Results,
) -> Lanes {
  require 0 < items.size <= lane_count

  simd512.enable()
  @outputs.clear()
  for location in code.carried {
    if location < near_size {
      @near.value[location] = row_of(0.0)
    } else {
      @far[location - near_size] = row_of(0.0)
    }
  }

  var running: Lanes = u32.max_value() >> (lane_count - items.size), start = 0, steps = 0
  var unsettled = running
  while steps < max_steps and running.count_ones() >= fewest_lanes {
    for op in code.ops[start..] {
      edit rows = @near.value
      var leaving: Lanes = 0
      match op.kind {
        :move => compute(edit rows, op, (a, _, _, _) => a)
        :negate => compute(edit rows, op, (a, _, _, _) => -a)
        :abs => compute(edit rows, op, (a, _, _, _) => a.abs())
        :floor => compute(edit rows, op, (a, _, _, _) => a.floor())
        :sqrt | :sqrt_last_a => {
          running &= ~lanes_where(rows[op.a], rows[op.a], (a, _) => a < 0.0)
          compute(edit rows, op, (a, _, _, _) => a.sqrt())
        }
        :add | :add_last_a => compute(edit rows, op, (a, b, _, _) => a + b)
        :subtract | :subtract_last_a | :subtract_last_b =>
          compute(edit rows, op, (a, b, _, _) => a - b)
        :multiply | :multiply_last_a => compute(edit rows, op, (a, b, _, _) => a * b)
        :divide | :divide_last_a | :divide_last_b | :divide_prior_b => {
          running &= ~lanes_where(rows[op.a], rows[op.b], (_, b) => b == 0.0)
          compute(edit rows, op, (a, b, _, _) => a / b)
        }
        :min => compute(edit rows, op, (a, b, _, _) => min(a, b))
        :max => compute(edit rows, op, (a, b, _, _) => max(a, b))
        :add_product | :add_product_last_a | :add_product_last_c | :add_product_prior_c =>
          compute(edit rows, op, (a, b, c, _) => a + b * c)
        :subtract_product | :subtract_product_last_a | :subtract_product_last_c
          | :subtract_product_prior_c => compute(edit rows, op, (a, b, c, _) => a - b * c)
        :product_minus => compute(edit rows, op, (a, b, c, _) => b * c - a)
        :sum_of_products => compute(edit rows, op, (a, b, c, d) => a * b + c * d)
        :difference_of_products | :difference_of_products_last_a_b =>
          compute(edit rows, op, (a, b, c, d) => a * b - c * d)
        :load => running = load(code, op, common, items, running, edit rows)
        :size => {
          size = if is_item(code, op, common) { n } else { code.items(op.detail, common).size }
          rows[op.to] = row_of(F64(size))
        }
        :fetch => rows[op.to] = @far[op.detail - near_size]
        :stash => @far[op.detail - near_size] = rows[op.a]
        :output => @outputs.push(rows[op.a])
        :leave_if_less => leaving = lanes_where(rows[op.a], rows[op.b], (a, b) => a < b)
        :leave_unless_less => leaving = ~lanes_where(rows[op.a], rows[op.b], (a, b) => a < b)
        :leave_if_at_most => leaving = lanes_where(rows[op.a], rows[op.b], (a, b) => a <= b)
        :leave_unless_at_most => leaving = ~lanes_where(rows[op.a], rows[op.b], (a, b) => a <= b)
        :leave_if_equal => leaving = lanes_where(rows[op.a], rows[op.b], (a, b) => a == b)
        :leave_unless_equal => leaving = ~lanes_where(rows[op.a], rows[op.b], (a, b) => a == b)
        :jump => {
          (start, steps) = (op.detail, steps + op.steps)
          break
        }
        :trap | :finish =>
          return unsettled & ~@settle(code, op, running, steps, max_steps, first, edit results)
      }

      leaving &= running
      if leaving == 0 { continue }

      running &= ~leaving
      target = code.ops[op.detail]
      if target.kind is :trap {
        unsettled &= ~@settle(
          code,
          target,
          leaving,
          steps + op.steps,
          max_steps,
          first,
          edit results,
        )
      } else if leaving.count_ones() > running.count_ones() {
        (running, start, steps) = (leaving, op.detail, steps + op.steps)
        break
      }

      if running.count_ones() < fewest_lanes { return unsettled }
    }
  }

  unsettled
}

inline fn row_of(value: F64) -> Row { [[value; 8]; part_count] }

inline fn compute(edit rows: Near, op: Op, formula: fn(F64, F64, F64, F64) -> F64) {
  (to, a, b, c, d) = (op.to, op.a, op.b, op.c, op.d)
  for part in 0..part_count {
    var values = [0.0; 8]
    for k in 0..8 {
      values[k] = formula(rows[a][part][k], rows[b][part][k], rows[c][part][k], rows[d][part][k])
    }

    rows[to][part] = values
  }
}

inline fn lanes_where(a: Row, b: Row, holds: fn(F64, F64) -> Bool) -> Lanes {
  var lanes: Lanes = 0
  for part in 0..part_count {
    var bits: u8 = 0
    for k in 0..8 {
      bits |= if holds(a[part][k], b[part][k]) { u8(1) << k } else { 0 }
    }

    lanes |= u32(bits) << (8 * part)
  }

  lanes
}

// Ends these runs at a trap or a finish, in a trace that they entered after this many steps.
// Returns the runs that it settled, which are none if the op is past their limit.
fn Team.settle(
  self,
  code: Code,
  op: Op,
  lanes: Lanes,
  steps_before: Int,
  max_steps: Size,
  first: Size,
  edit results: Results,
) -> Lanes {
  steps = steps_before + op.steps
  if steps > max_steps { return 0 }

  output_count = @outputs.size
  if op.kind is :finish {
    results.outcomes.push(Outcome { ending: :finished, steps, output_count })
  }

  each_lane(lanes, lane => {
    if op.kind is :trap {
      fault = Fault.trap(code.trap_codes[op.detail], lane_of(@near.value[op.a], lane))
      results.outcomes.push(Outcome { ending: :fault(fault), steps, output_count })
    }

    results.records[first + lane] = Record {
      start: results.outputs.size,
      outcome: results.outcomes.size - 1,
    }

    for row in @outputs { results.outputs.push(lane_of(row, lane)) }
  })

  lanes
}

pub inline fn each_lane(lanes: Lanes, visit: fn(Size)) {
  var left = lanes
  while left != 0 {
    decreases left

    visit(left.trailing_zeros())
    left &= left - 1
  }
}

// Whether the op's array is the input that differs from one run to the next.
inline fn is_item(code: Code, op: Op, common: [[F64]]) -> Bool {
  code.arrays[op.detail] is :input(position) and position == common.size
}

// Returns the runs that had a good index.
inline fn load<n>(
  code: Code,
  op: Op,
  common: [[F64]],
  items: [[F64; n]],
  running: Lanes,
  edit rows: Near,
) -> Lanes {
  if running == 0 { return 0 }

  // Usually they all have the same index, which then needs only one test.
  index = lane_of(rows[op.a], running.trailing_zeros())
  is_shared = running & ~lanes_where(rows[op.a], rows[op.a], (a, _) => a == index) == 0
  if is_shared and is_item(code, op, common) {
    at = bytecode.position(index, n) else return 0
    edit row = rows[op.to]
    for k, item in items { lane_of(edit row, k) = item[at] }
    return running
  }

  if is_shared {
    array = code.items(op.detail, common)
    rows[op.to] = row_of(array[bytecode.position(index, array.size) else return 0])
    return running
  }

  var good = running
  each_lane(running, k => {
    array = if is_item(code, op, common) { items[k][..] } else { code.items(op.detail, common) }
    if bytecode.position(lane_of(rows[op.a], k), array.size) is some(at) {
      lane_of(edit rows[op.to], k) = array[at]
    } else {
      good &= ~(u32(1) << k)
    }
  })

  good
}
