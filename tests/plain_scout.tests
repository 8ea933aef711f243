// The look ahead that plain_specialiser.tests uses, written with sets. It has no limit on its work,
// since the tests' programs are too small to reach the real one's.

import ../vm/bytecode { Block, Operand, Register, Source }

// Returns the blocks of the loop, and then of each smaller one that's left once the ways round that
// known values may steer are dropped. The last can't be steered, and may be empty. The run is at
// the header or just before it.
pub fn nest(
  blocks: [Block],
  arrays: [Source],
  start: Size,
  header: Size,
  whole: Set<Size>,
  known: Set<Register>,
) -> List<Set<Size>> {
  at_header = if start == header { copy known } else { known_after(blocks[start], arrays, known) }
  decided = decidable(blocks, arrays, header, whole, at_header)
  var body = copy whole, bodies = List<Set<Size>>()
  loop {
    bodies.push(body)
    if body.is_empty() { return bodies }
    steers = steering(blocks, header, body, decided)
    if steers.is_empty() { return bodies }

    onward = Map.of(body.keys(), at => (at, within_pass(blocks, header, body, at)))
    tails = body.filter(
      at => blocks[at].exit.targets().has(header) and not steers.any(from => onward[from].has(at))
    )
    body = body.filter(at => onward[at].has_any(tails))
  }
}

// Returns a block, and those of the body that it leads to without going through the header.
fn within_pass(blocks: [Block], header: Size, body: Set<Size>, from: Size) -> Set<Size> {
  var found = Set.of([from]), done = 0
  while done < found.size {
    found.extend(
      blocks[found.key_at(done)].exit.targets().filter(to => to != header and body.has(to))
    )
    done += 1
  }

  found
}

fn known_after(block: Block, arrays: [Source], before: Set<Register>) -> Set<Register> {
  var known = copy before
  for instruction in block.instructions {
    :assign(to, expression) = instruction else continue
    reads_input = expression is :load(array, _) | :size(array) and arrays[array.number] is :input
    if not reads_input and are_known(instruction.operands(), known) {
      known.add(to)
    } else {
      known.swap_remove(to)
    }
  }

  known
}

fn are_known(operands: [Operand], known: Set<Register>) -> Bool {
  operands.all(operand => not (operand is :register(register) and not known.has(register)))
}

// Returns the blocks whose branches read only registers that are known on some way there.
fn decidable(
  blocks: [Block],
  arrays: [Source],
  header: Size,
  body: Set<Size>,
  known: Set<Register>,
) -> Set<Size> {
  var before = Map.of_pairs([(header, copy known)])
  var pending: List<Size> = [header]
  var found = Set<Size>()
  while pending.pop() is some(at) {
    after = known_after(blocks[at], arrays, before[at])
    if blocks[at].exit is :branch(_) and are_known(blocks[at].exit.operands(), after) {
      found.add(at)
    }

    for to in blocks[at].exit.targets() {
      if to == header or not body.has(to) or before.get(to)?.has_all(after) == true { continue }
      before.get_or_insert(to, Set()).add_all(after)
      pending.push(to)
    }
  }

  found
}

fn steering(blocks: [Block], header: Size, body: Set<Size>, decided: Set<Size>) -> Set<Size> {
  tests = body.filter(at => not blocks[at].exit.targets().all(to => body.has(to)))
  if tests.has_any(decided) { return tests.intersection(decided) }

  var early = Set<Size>(), goes_round = false, pending: List<Size> = [header]
  while pending.pop() is some(at) {
    if tests.has(at) or not early.add(at) { continue }
    pending.append(blocks[at].exit.targets())
    goes_round = goes_round or blocks[at].exit.targets().has(header)
  }

  if goes_round { early.intersection(decided) } else { Set() }
}
