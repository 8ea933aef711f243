// Divides a program's blocks into traces, which are paths that are only entered at their tops.

import ./bytecode { Block, Branch, Operand, Register }

pub data Trace {
  // Its blocks are this part of Traces.order.
  start: Size,
  end: Size,

  // The steps that a run takes from its top to its bottom.
  steps: Size,
}

// The first trace is where a run starts. Blocks that no run can reach are left out.
pub data Traces {
  all: List<Trace>,
  order: List<Size>,

  // For each block, how many exits lead to it. The start of a run counts as one.
  entries: List<Size>,
}

pub fn Traces.of(blocks: [Block]) -> Traces {
  var entries = List<Size>.filled(blocks.size, 0)
  entries[0] = 1
  for block in blocks {
    block.exit.each_target(target => { entries[target] += 1 })
  }

  var traces = Traces { all: [], order: [], entries }
  var heads: List<Size> = [0], is_head = List.filled(blocks.size, false)
  traces.all.reserve(blocks.size)
  traces.order.reserve(blocks.size)
  is_head[0] = true
  while traces.all.size < heads.size {
    start = traces.order.size
    var next: Size? = heads[traces.all.size], steps = 0
    while next is some(at) {
      traces.order.push(at)
      steps += blocks[at].instructions.size + 1
      next = traces.next_block(blocks, at)
      blocks[at].exit.each_target(target => {
        if target != next and not is_head[target] {
          is_head[target] = true
          heads.push(target)
        }
      })
    }

    traces.all.push(Trace { start, end: traces.order.size, steps })
  }

  traces
}

pub inline fn Traces.blocks_of(self, trace: Trace) -> [Size] { @order[trace.start..trace.end] }

// Returns the block that follows this one in its trace.
inline fn Traces.next_block(self, blocks: [Block], at: Size) -> Size? {
  onward = match blocks[at].exit {
    :jump(target) => target
    :branch(branch) => if @stays_if_taken(blocks, branch) { branch.yes } else { branch.no }
    :trap(_, _) | :finish => return none
  }

  if @entries[onward] == 1 { onward } else { none }
}

// Chooses the side of a branch that its trace goes on by. A trap is taken to be the rare side.
pub inline fn Traces.stays_if_taken(self, blocks: [Block], branch: Branch) -> Bool {
  is_trap(blocks[branch.no]) or (@entries[branch.yes] == 1 and not is_trap(blocks[branch.yes]))
}

inline fn is_trap(block: Block) -> Bool {
  block.instructions.is_empty() and block.exit is :trap(_, _)
}

// Returns the registers that some trace reads before it has written them. No other register carries
// a value from one trace to the next. Returns none if a register's number isn't below the limit.
pub fn Traces.carried_registers(self, blocks: [Block], register_limit: Size) -> List<Register>? {
  // A register's mark is the count of the latest trace that wrote it, or else is_carried.
  var marks = List<u32>.filled(register_limit, 0), carried = List<Register>()
  for number, trace in @all {
    mark = u32(number + 1)
    for at in @blocks_of(trace) {
      for instruction in blocks[at].instructions {
        is_in_range = match instruction {
          :assign(_, :binary(_, x, y)) => note_read(x, mark, edit marks, edit carried)
            and note_read(y, mark, edit marks, edit carried)
          :assign(_, :unary(_, x)) | :assign(_, :load(_, x)) | :output(x) =>
            note_read(x, mark, edit marks, edit carried)
          :assign(_, :size(_)) => true
        }

        if not is_in_range { return none }
        if instruction is :assign(to, _) {
          edit written = try marks.get(to.number)
          written = max(written, mark)
        }
      }

      var is_in_range = true
      blocks[at].exit.each_operand(operand => {
        if not note_read(operand, mark, edit marks, edit carried) { is_in_range = false }
      })

      if not is_in_range { return none }
    }
  }

  carried
}

const is_carried = u32.max_value()

// Returns false if the operand is a register that has no mark.
inline fn note_read(
  operand: Operand,
  mark: u32,
  edit marks: [u32],
  edit carried: List<Register>,
) -> Bool {
  :register(register) = operand else return true
  edit latest = marks.get(register.number) else return false
  if latest < mark {
    latest = is_carried
    carried.push(register)
  }

  true
}
