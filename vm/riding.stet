// Why each lane of a team does what a run of its own would. It's all proof.

part of lockstep

// The runs that a team is making. Its first lane has the workload's run `first`.
spec data Trip { code: Code, work: Workload, first: Int }

spec fn Trip.is_for(self, max_steps: Int) -> Bool {
  @code.is_compiled()
    and identical(@work.blocks, @code.origin.blocks)
    and @work.max_steps == max_steps
}

spec fn Trip.arrays_of(self, lane: Int) -> [List<F64>] { @work.arrays.get(@first + lane) else [] }

// Whether each item's run has that for its last input.
spec fn has_items<n>(trip: Trip, common: [[F64]], items: [[F64; n]]) -> Bool {
  are_arrays_of(trip.code.arrays, trip.code.origin.sources)
    and trip.first >= 0
    and trip.first + items.size <= trip.work.arrays.size
    and every lane, item in items {
      identical(trip.arrays_of(lane), arrays_for(trip.code.origin.sources, common + [item[..]]))
    }
}

spec fn array_of(code: Code, op: Op, common: [[F64]], item: [F64]) -> [F64] {
  match code.arrays.get(op.detail) {
    some(:input(position)) => if position == common.size {
      item
    } else {
      common.get(position) else []
    }
    some(:table(items)) => items
    none => []
  }
}

spec fn has_loaded(array: [F64], indexes: Row, loaded: Row, lane: Int) -> Bool {
  identical(item_at(array, number_in(indexes, lane)), some(number_in(loaded, lane)))
}

proof fn equal_indexes(items: [F64], a: F64, b: F64) {
  require a == b
  claim identical(item_at(items, a), item_at(items, b))
}

pub spec fn Team.size(self) -> Int { near_size + @far.size }

spec fn Team.row(self, location: Int) -> Row {
  if 0 <= location < near_size {
    @near.value[location]
  } else {
    @far.get(location - near_size) else [[0.0; 8]; part_count]
  }
}

pub spec fn Team.value(self, location: Int, lane: Int) -> F64 { number_in(@row(location), lane) }

spec fn Team.frame_of(self, lane: Int) -> [F64] {
  claim result.size == @size()
    and every location in 0..@size() { identical(result[location], @value(location, lane)) }

  range_list(0, @size()).map(location => @value(location, lane))
}

spec fn Team.outputs_of(self, lane: Int) -> [F64] { @outputs.map(row => number_in(row, lane)) }

spec fn Team.is_zero(self, location: Int) -> Bool {
  location < @size() and every lane in 0..lane_count { identical(@value(location, lane), 0.0) }
}

// Whether every lane has the code's constants.
pub spec fn Team.fits(self, code: Code) -> Bool {
  code.frame_size <= @size() and every location: Location {
    if code.constant_at(location) is some(value) {
      location < @size()
        and every lane in 0..lane_count { identical(@value(location, lane), value) }
    }
  }
}

spec fn Team.mirrors(self, core: Core, lane: Int) -> Bool {
  core.is_inside()
    and identical(core.outputs, @outputs_of(lane))
    and every location in 0..@size() { identical(core.at(location), @value(location, lane)) }
}

// Whether nothing has changed but what the op writes or outputs.
spec fn Team.has_changed(self, before: Team, op: Op) -> Bool {
  @size() == before.size()
    and source_of(op) < @size()
    and (every location in 0..@size() {
      (has_result(op) and location == target_of(op))
        or identical(@row(location), before.row(location))
    })
    and identical(
      @outputs,
      if op.kind is :output { before.outputs + [before.row(op.a)] } else { before.outputs },
    )
}

spec fn Trip.action_in(self, team: Team, op: Op, lane: Int) -> Action {
  action_of(
    op,
    team.value(source_of(op), lane),
    team.value(op.b, lane),
    team.value(op.c, lane),
    team.value(op.d, lane),
    @arrays_of(lane),
    @code.trap_codes,
  )
}

// Whether the op has done in this lane what it means, and didn't fault there.
spec fn Trip.has_done(self, before: Team, after: Team, op: Op, lane: Int, leaves: Bool) -> Bool {
  match @action_in(before, op, lane) {
    :put(value) => not leaves and identical(after.value(target_of(op), lane), value)
    :go(place) => leaves and place is :block(_)
    :nothing | :output(_) => not leaves
  }
}

// Whether a lane is that many ops into the trace at `start`, which its run entered after `steps`.
spec fn Trip.rides(self, team: Team, lane: Int, start: Int, steps: Int, done: Int) -> Bool {
  opaque
  any top: Core { @rides_from(top, team, lane, start, steps, done) }
}

spec fn Trip.rides_from(
  self,
  top: Core,
  team: Team,
  lane: Int,
  start: Int,
  steps: Int,
  done: Int,
) -> Bool {
  @code.is_on_course(top, start)
    and identical(top.arrays, @arrays_of(lane))
    and top.steps == steps
    and 0 <= @first + lane < @work.arrays.size
    and 0 <= start
    and 0 <= done < @code.ops.size - start
    and top.after_ops(@code.ops[start..][..done]).steps == steps
    and team.mirrors(top.after_ops(@code.ops[start..][..done]), lane)
}

spec fn Trip.all_ride(self, team: Team, lanes: Lanes, start: Int, steps: Int, done: Int) -> Bool {
  every lane in 0..lane_count {
    not has_lane(lanes, lane) or @rides(team, lane, start, steps, done)
  }
}

spec fn Trip.is_settled(self, results: Results, count: Int, unsettled: Lanes) -> Bool {
  every lane in 0..count {
    has_lane(unsettled, lane) or results.has_right(@first + lane, @work)
  }
}

spec fn are_below(lanes: Lanes, count: Int) -> Bool {
  every lane in 0..lane_count { lane < count or not has_lane(lanes, lane) }
}

spec fn Team.has_number(self, number: Number) -> Bool {
  if number is :in_frame(location) { location < @size() }
}

spec fn Team.value_of(self, number: Number, lane: Int) -> F64 {
  match number {
    :constant(value) => value
    :in_frame(location) => @value(location, lane)
  }
}

// Whether the code from this address on does nothing but end a run in this way.
spec fn is_end_at(code: Code, address: Int, end: End) -> Bool {
  code.ops.get(address) is some(op)
    and ((op.kind is :trap | :finish and identical(end, End.of(op)))
      or identical(trap_at(code, address), some(end)))
}

spec fn Team.report_of(self, code: Code, end: End, lane: Int, steps: Int) -> Report {
  ending: Ending = if end.op.kind is :trap {
    :fault(:trap(trap_code(code.trap_codes, end.op.detail), @value_of(end.number, lane)))
  } else {
    :finished
  }

  Report { outputs: @outputs_of(lane), steps, ending }
}

proof fn first_lanes(count: Int) {
  require 0 < count <= lane_count
  claim every lane in 0..lane_count {
    has_lane(u32.max_value() >> (lane_count - count), lane) == (lane < count)
  }
}

// A run that's still in a trace hasn't come to the end of the code.
proof fn ride(trip: Trip, top: Core, team: Team, lane: Int, start: Int, done: Int) {
  require trip.code.is_on_course(top, start),
    identical(top.arrays, trip.arrays_of(lane)),
    0 <= trip.first + lane < trip.work.arrays.size
  require 0 <= start, 0 <= done <= trip.code.ops.size - start
  require top.after_ops(trip.code.ops[start..][..done]).steps == top.steps,
    team.mirrors(top.after_ops(trip.code.ops[start..][..done]), lane)
  claim trip.rides(team, lane, start, top.steps, done)

  follow_trace(trip.code, top, start)
}

proof fn mount(trip: Trip, team: Team, lane: Int) {
  require trip.code.is_compiled(),
    team.fits(trip.code),
    team.outputs.is_empty(),
    every location in trip.code.carried { team.is_zero(location) }
  require 0 <= lane < lane_count, 0 <= trip.first + lane < trip.work.arrays.size
  claim trip.rides(team, lane, 0, 0, 0)

  set_off(trip.code, team.frame_of(lane), trip.arrays_of(lane))
  ride(trip, trip.code.core_for(team.frame_of(lane), trip.arrays_of(lane)), team, lane, 0, 0)
}

// What's so of a lane after an op, by whether it has left the trace.
spec fn Trip.rides_on(
  self,
  team: Team,
  lane: Int,
  start: Int,
  steps: Int,
  done: Int,
  leaves: Bool,
) -> Bool {
  @code.ops.get(start + done) is some(op)
    and if leaves {
      op.steps > 0 and @rides(team, lane, op.detail, steps + op.steps, 0)
    } else {
      @rides(team, lane, start, steps, done + 1)
    }
}

proof fn ride_on(
  trip: Trip,
  before: Team,
  after: Team,
  lane: Int,
  start: Int,
  steps: Int,
  done: Int,
  leaves: Bool,
) {
  require trip.rides(before, lane, start, steps, done), 0 <= start + done < trip.code.ops.size

  spec op = trip.code.ops[start + done]

  require after.has_changed(before, op), trip.has_done(before, after, op, lane, leaves)

  claim trip.rides_on(after, lane, start, steps, done, leaves)

  prove every top: Core {
    if trip.rides_from(top, before, lane, start, steps, done) {
      trip.rides_on(after, lane, start, steps, done, leaves)
    }
  } by {
    next = top.after_ops(trip.code.ops[start..][..done + 1])
    take_op(trip, top, before, lane, start, steps, done)
    mirror_op(trip, top.after_ops(trip.code.ops[start..][..done]), before, after, op, lane, leaves)
    if leaves {
      leave_trace(trip.code, top, start, done + 1)
      resumed = Core { ..next, place: none }
      ride(trip, resumed, after, lane, op.detail, 0)
    } else {
      ride(trip, top, after, lane, start, done + 1)
    }
  }
}

proof fn take_op(trip: Trip, top: Core, team: Team, lane: Int, start: Int, steps: Int, done: Int) {
  require trip.rides_from(top, team, lane, start, steps, done),
    source_of(trip.code.ops[start + done]) < team.size()

  spec op = trip.code.ops[start + done]
  spec core = top.after_ops(trip.code.ops[start..][..done])
  claim identical(
    top.after_ops(trip.code.ops[start..][..done + 1]),
    core.perform(trip.action_in(team, op, lane), target_of(op), op.steps),
  )
}

proof fn mirror_op(
  trip: Trip,
  core: Core,
  before: Team,
  after: Team,
  op: Op,
  lane: Int,
  leaves: Bool,
) {
  require before.mirrors(core, lane),
    after.has_changed(before, op),
    trip.has_done(before, after, op, lane, leaves)

  spec next = core.perform(trip.action_in(before, op, lane), target_of(op), op.steps)
  claim after.mirrors(Core { ..next, place: none }, lane)
  claim if leaves {
    next.place is some(:block(to)) and to == op.detail and next.steps == core.steps + op.steps
  } else {
    next.is_inside() and next.steps == core.steps
  }
}

proof fn all_step(
  trip: Trip,
  before: Team,
  after: Team,
  were_running: Lanes,
  running: Lanes,
  leaving: Lanes,
  start: Int,
  steps: Int,
  done: Int,
) {
  require trip.all_ride(before, were_running, start, steps, done),
    0 <= start + done < trip.code.ops.size

  spec op = trip.code.ops[start + done]

  require after.has_changed(before, op), before.fits(trip.code), trip.code.spares_constants(op)
  require every lane in 0..lane_count {
    if has_lane(running, lane) {
      has_lane(were_running, lane)
        and trip.has_done(before, after, op, lane, has_lane(leaving, lane))
    }
  }

  claim after.fits(trip.code)
    and trip.all_ride(after, leaving & running, op.detail, steps + op.steps, 0)
  claim trip.all_ride(after, running & ~(leaving & running), start, steps, done + 1)
  claim leaving & running == 0 or op.steps > 0

  prove every lane in 0..lane_count {
    if has_lane(running, lane) {
      trip.rides_on(after, lane, start, steps, done, has_lane(leaving, lane))
    }
  } by {
    ride_on(trip, before, after, lane, start, steps, done, has_lane(leaving, lane))
  }
}

proof fn all_jump(trip: Trip, team: Team, running: Lanes, start: Int, steps: Int, done: Int) {
  require trip.all_ride(team, running, start, steps, done), 0 <= start + done < trip.code.ops.size

  spec op = trip.code.ops[start + done]

  require op.kind is :jump

  claim trip.all_ride(team, running, op.detail, steps + op.steps, 0)
    and (running == 0 or op.steps > 0)

  prove every lane in 0..lane_count {
    if has_lane(running, lane) { trip.rides_on(team, lane, start, steps, done, true) }
  } by {
    ride_on(trip, team, team, lane, start, steps, done, true)
  }
}

proof fn all_end(
  trip: Trip,
  team: Team,
  lanes: Lanes,
  start: Int,
  steps: Int,
  done: Int,
  end: End,
) {
  require trip.all_ride(team, lanes, start, steps, done), trip.is_for(trip.work.max_steps)
  require is_end_at(trip.code, start + done, end), team.has_number(end.number)

  spec total = steps + end.op.steps
  claim total > trip.work.max_steps or every lane in 0..lane_count {
    not has_lane(lanes, lane)
      or trip.work.accepts(trip.first + lane, team.report_of(trip.code, end, lane, total))
  }

  if total > trip.work.max_steps { return }
  prove every lane in 0..lane_count {
    if has_lane(lanes, lane) {
      trip.work.accepts(trip.first + lane, team.report_of(trip.code, end, lane, total))
    }
  } by {
    report = team.report_of(trip.code, end, lane, total)
    prove every top: Core {
      if trip.rides_from(top, team, lane, start, steps, done) {
        trip.work.accepts(trip.first + lane, report)
      }
    } by {
      (ops, first) = (trip.code.ops[start..], trip.code.ops[start + done])
      count = if ends_trace(first) { done + 1 } else { done + 2 }
      if not ends_trace(first) {
        brought = top.after_ops(ops[..done]).with_value(first.to, team.value_of(end.number, lane))
        prove identical(top.after_ops(ops[..done + 1]), brought)
        prove identical(top.after_ops(ops[..count]), brought.after(end.op))
      }

      leave_trace(trip.code, top, start, count)
      report_end(trip.code, top.after_ops(ops[..count]), report.ending, trip.work.max_steps)
    }
  }
}

// A run that's on its way has an op ahead of it.
proof fn has_op_ahead(trip: Trip, team: Team, lanes: Lanes, start: Int, steps: Int, done: Int) {
  require trip.all_ride(team, lanes, start, steps, done)
  claim lanes == 0 or start + done < trip.code.ops.size
}
