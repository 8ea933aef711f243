// Divides a program's blocks into traces, which are paths that are only entered at their tops.

import ./bytecode { Block, Branch, Exit, Operand, Register }
import ./usage { any_writes, is_named, leads_to, needs, reads_first }

pub data Trace {
  // Its blocks are this part of Traces.order.
  start: Size,
  end: Size,

  // The steps that a run takes from its top to its bottom.
  steps: Size,
}

// The first trace is where a run starts. Blocks that no run can reach are left out.
pub data Traces {
  all: List<Trace>,
  order: List<Size>,

  // The first block of each.
  heads: List<Size>,

  // For each block, how many exits lead to it. The start of a run counts as one.
  entries: List<Size>,
}

pub fn Traces.of(blocks: [Block]) -> Traces {
  claim result.divide(blocks)

  var traces = Traces { all: [], order: [], heads: [0], entries: count_all_entries(blocks) }
  var is_head = List.filled(blocks.size, false)
  traces.all.reserve(blocks.size)
  traces.order.reserve(blocks.size)
  is_head[0] = true
  while traces.all.size < traces.heads.size {
    invariant traces.divide_so_far(blocks)
      and are_heads(traces.heads, is_head)
      and counts_twice(traces.entries, blocks)

    trace = traces.follow(blocks, traces.heads[traces.all.size], edit is_head)

    traces.all.push(trace)
  }

  traces
}

inline fn count_all_entries(blocks: [Block]) -> List<Size> {
  claim counts_twice(result, blocks)

  var entries = List<Size>.filled(blocks.size, 0)
  entries[0] = 1
  for block in blocks {
    block.exit.each_target(target => { entries[target] += 1 })
  }

  entries
}

// Appends the blocks of the trace that starts here, and makes a head of each other that they lead
// to.
inline fn Traces.follow(edit self, blocks: [Block], head: Size, edit is_head: [Bool]) -> Trace {
  proved require are_heads(@heads, is_head) and counts_twice(@entries, blocks)
  claim are_heads(@heads, is_head)
    and (old @heads).is_prefix_of(@heads)
    and (old @order).is_prefix_of(@order)
  claim @has_trace(blocks, result) and @order[result.start] == head

  start = @order.size
  var next: Size? = head, steps = 0
  while next is some(at) {
    invariant is_path(blocks, @order[start..], next, @heads)
      and steps == steps_on(blocks, @order[start..])
    invariant if @order.size == start { next == head } else { @order[start] == head }

    @order.push(at)
    steps += blocks[at].instructions.size + 1
    next = @next_block(blocks, at)
    add_heads(blocks[at].exit, next, edit @heads, edit is_head)
  }

  Trace { start, end: @order.size, steps }
}

inline fn add_heads(exit: Exit, next: Size?, edit heads: List<Size>, edit is_head: [Bool]) {
  proved require are_heads(heads, is_head)
  claim are_heads(heads, is_head) and (old heads).is_prefix_of(heads)
  claim every target: Size {
    not leads_to(exit, target) or target == next or heads.has(target)
  }

  exit.each_target(target => {
    if target != next and not is_head[target] {
      is_head[target] = true
      heads.push(target)
    }
  })
}

pub inline fn Traces.blocks_of(self, trace: Trace) -> [Size] {
  claim result == @path_of(trace)

  @order[trace.start..trace.end]
}

// Returns the block that follows this one in its trace.
inline fn Traces.next_block(self, blocks: [Block], at: Size) -> Size? {
  onward = match blocks[at].exit {
    :jump(target) => target
    :branch(branch) => if @stays_if_taken(blocks, branch) { branch.yes } else { branch.no }
    :trap(_, _) | :finish => return none
  }

  if @entries[onward] == 1 { onward } else { none }
}

// Chooses the side of a branch that its trace goes on by. A trap is taken to be the rare side.
pub inline fn Traces.stays_if_taken(self, blocks: [Block], branch: Branch) -> Bool {
  is_trap(blocks[branch.no]) or (@entries[branch.yes] == 1 and not is_trap(blocks[branch.yes]))
}

inline fn is_trap(block: Block) -> Bool {
  block.instructions.is_empty() and block.exit is :trap(_, _)
}

// Returns the registers that some trace reads before it has written them. No other register carries
// a value from one trace to the next. Returns none if a register's number isn't below the limit.
pub fn Traces.carried_registers(self, blocks: [Block], register_limit: Size) -> List<Register>? {
  require @all.size < is_carried
  claim if result is some(carried) {
    every trace in @all { carries_enough(carried, blocks, @path_of(trace)) }
  }

  var marks = Marks { latest: List<u32>.filled(register_limit, 0), carried: [] }
  for number, trace in @all {
    if not marks.note_trace(blocks, @blocks_of(trace), u32(number + 1)) { return none }
  }

  take marks.carried
}

// A register's mark is the count of the latest trace that wrote it, or else is_carried.
type Marks { latest: List<u32>, carried: List<Register> }
  claim every number, mark in @latest { mark != is_carried or @carried.has(Register { number }) }

const is_carried = u32.max_value()

// Each of these returns false if it meets a register that has no mark.

inline fn Marks.note_trace(edit self, blocks: [Block], path: [Size], mark: u32) -> Bool {
  proved require mark < is_carried and @are_up_to(mark - 1)
  claim (old @carried).is_prefix_of(@carried)
  claim not result or (@are_up_to(mark) and carries_enough(@carried, blocks, path))

  for done, at in path {
    invariant every register: Register {
      not @has_mark(register, mark) or is_written_on(blocks, path[..done], register)
    }

    if not @note_block(blocks[at], mark) { return false }
  }

  true
}

inline fn Marks.note_block(edit self, block: Block, mark: u32) -> Bool {
  proved require mark < is_carried and @are_up_to(mark)
  claim (old @carried).is_prefix_of(@carried) and @are_up_to(mark)
  claim every register: Register {
    if result {
      (not needs(block, register) or (old self).has_mark(register, mark) or @carried.has(register))
        and (not @has_mark(register, mark)
          or (old self).has_mark(register, mark)
          or any_writes(block.instructions, register))
    }
  }

  for done, instruction in block.instructions {
    invariant every register: Register {
      not reads_first(block.instructions[..done], register)
        or (old self).has_mark(register, mark)
        or @carried.has(register)
    }

    invariant every register: Register {
      not @has_mark(register, mark)
        or (old self).has_mark(register, mark)
        or any_writes(block.instructions[..done], register)
    }

    is_in_range = match instruction {
      :assign(_, :binary(_, x, y)) => @note_read(x, mark) and @note_read(y, mark)
      :assign(_, :unary(_, x)) | :assign(_, :load(_, x)) | :output(x) => @note_read(x, mark)
      :assign(_, :size(_)) => true
    }

    if not is_in_range { return false }
    if instruction is :assign(to, _) {
      edit written = @latest.get(to.number) else return false
      written = max(written, mark)
    }
  }

  match block.exit {
    :branch(branch) => @note_read(branch.left, mark) and @note_read(branch.right, mark)
    :trap(_, detail) => @note_read(detail, mark)
    :jump(_) | :finish => true
  }
}

inline fn Marks.note_read(edit self, operand: Operand, mark: u32) -> Bool {
  proved require mark < is_carried and @are_up_to(mark)
  claim (old @carried).is_prefix_of(@carried) and @are_up_to(mark)
  claim every register: Register {
    @has_mark(register, mark) == (old self).has_mark(register, mark)
      and (not result
        or not is_named(operand, register)
        or @has_mark(register, mark)
        or @carried.has(register))
      and (not (old @carried).has(register) or @carried.has(register))
  }

  :register(register) = operand else return true
  edit latest = @latest.get(register.number) else return false
  if latest < mark {
    latest = is_carried
    @carried.push(register)
  }

  true
}

// The claims above are written in terms of these definitions.

// Whether a run starts in the first trace, and leaves each one only for the top of another.
pub spec fn Traces.divide(self, blocks: [Block]) -> Bool {
  @all.size == @heads.size and @divide_so_far(blocks)
}

spec fn Traces.divide_so_far(self, blocks: [Block]) -> Bool {
  @all.size <= @heads.size and starts_once(@heads) and every number, trace in @all {
    @has_trace(blocks, trace) and @order[trace.start] == @heads[number]
  }
}

spec fn starts_once(heads: [Size]) -> Bool {
  not heads.is_empty() and every at, head in heads { (head == 0) == (at == 0) }
}

spec fn are_heads(heads: [Size], is_head: [Bool]) -> Bool {
  starts_once(heads)
    and is_head.first() == true
    and every at, is_one in is_head { not is_one or heads.has(at) }
}

pub spec fn Traces.path_of(self, trace: Trace) -> [Size] {
  if trace.start <= trace.end <= @order.size { @order[trace.start..trace.end] } else { [] }
}

pub spec fn Traces.has_trace(self, blocks: [Block], trace: Trace) -> Bool {
  trace.start < trace.end <= @order.size
    and is_path(blocks, @path_of(trace), none, @heads)
    and trace.steps == steps_on(blocks, @path_of(trace))
}

// Whether each block goes on to the next, and the last to `after`.
pub spec fn is_path(blocks: [Block], path: [Size], after: Size?, heads: [Size]) -> Bool {
  every i, at in path {
    at < blocks.size
      and goes_on(blocks[at].exit, if i + 1 < path.size { some(path[i + 1]) } else { after }, heads)
  }
}

// Whether one of the exit's ways is to the next block, if there is one, and any other is to a head.
pub spec fn goes_on(exit: Exit, next: Size?, heads: [Size]) -> Bool {
  match (exit, next) {
    (:jump(target), none) => heads.has(target)
    (:jump(target), some(at)) => target == at
    (:branch(branch), none) => heads.has(branch.yes) and heads.has(branch.no)
    (:branch(branch), some(at)) => if branch.yes == at {
      heads.has(branch.no)
    } else {
      branch.no == at and heads.has(branch.yes)
    }
    else => true
  }
}

pub spec fn steps_on(blocks: [Block], path: [Size]) -> Int {
  last = path.last() else return 0
  steps_on(blocks, path[..path.size - 1])
    + if blocks.get(last) is some(block) { block.instructions.size + 1 } else { 0 }
}

// Whether a branch whose sides are the same counts as two ways in.
spec fn counts_twice(entries: [Size], blocks: [Block]) -> Bool {
  every block in blocks {
    if block.exit is :branch(branch) and branch.yes == branch.no {
      entries.get(branch.yes) is some(count) and count >= 2
    }
  }
}

// Whether each register that the path reads is carried, or was written earlier on it.
pub spec fn carries_enough(carried: [Register], blocks: [Block], path: [Size]) -> Bool {
  every i, at in path {
    every register: Register {
      if blocks.get(at) is some(block) and needs(block, register) {
        carried.has(register) or is_written_on(blocks, path[..i], register)
      }
    }
  }
}

pub spec fn is_written_on(blocks: [Block], path: [Size], register: Register) -> Bool {
  last = path.last() else return false
  is_written_on(blocks, path[..path.size - 1], register)
    or (blocks.get(last) is some(block) and any_writes(block.instructions, register))
}

spec fn Marks.are_up_to(self, limit: Int) -> Bool {
  every mark in @latest { mark <= limit or mark == is_carried }
}

spec fn Marks.has_mark(self, register: Register, mark: u32) -> Bool {
  @latest.get(register.number) == mark
}
