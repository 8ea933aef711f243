// Numbers for many runs at once, one in each lane of a vector.

import ./code { Op, near_size }

pub const lane_count = 32

// One number for each run. A frame of these has the same layout as a single run's.
//
// It's in parts of eight lanes, since the compiler keeps one of those in registers.
pub type Row = [[F64; 8]; part_count]

pub const part_count = lane_count / 8

pub inline fn lane_of(row: Row, lane: Size) -> edit F64 { row[lane / 8][lane % 8] }

pub type Near = [Row; near_size]

// A bit for each run.
pub type Lanes = u32

pub inline fn row_of(value: F64) -> Row {
  claim every lane in 0..lane_count { identical(number_in(result, lane), value) }

  [[value; 8]; part_count]
}

pub inline fn compute(edit rows: Near, op: Op, formula: fn(F64, F64, F64, F64) -> F64) {
  claim changes_only(old rows, rows, op.to)
  claim every lane in 0..lane_count {
    identical(
      number_in(rows[op.to], lane),
      formula(
        number_in((old rows)[op.a], lane),
        number_in((old rows)[op.b], lane),
        number_in((old rows)[op.c], lane),
        number_in((old rows)[op.d], lane),
      ),
    )
  }

  (to, a, b, c, d) = (op.to, op.a, op.b, op.c, op.d)
  for part in 0..part_count {
    invariant changes_only(old rows, rows, to)
      and every later in part..part_count { identical(rows[to][later], (old rows)[to][later]) }
    invariant every p in 0..part {
      every k in 0..8 {
        identical(
          rows[to][p][k],
          formula(
            (old rows)[a][p][k],
            (old rows)[b][p][k],
            (old rows)[c][p][k],
            (old rows)[d][p][k],
          ),
        )
      }
    }

    var values = [0.0; 8]
    for k in 0..8 {
      values[k] = formula(rows[a][part][k], rows[b][part][k], rows[c][part][k], rows[d][part][k])
    }

    rows[to][part] = values
  }
}

pub inline fn lanes_where(a: Row, b: Row, holds: fn(F64, F64) -> Bool) -> Lanes {
  claim every lane in 0..lane_count {
    has_lane(result, lane) == holds(number_in(a, lane), number_in(b, lane))
  }

  var lanes: Lanes = 0
  for part in 0..part_count {
    invariant every lane in 0..lane_count {
      has_lane(lanes, lane) == (lane < 8 * part and holds(number_in(a, lane), number_in(b, lane)))
    }

    var bits: u8 = 0
    for k in 0..8 {
      invariant every j in 0..8 {
        has_bit(bits, j) == (j < k and holds(a[part][j], b[part][j]))
      }

      bits |= if holds(a[part][k], b[part][k]) { u8(1) << k } else { 0 }
    }

    lanes |= u32(bits) << (8 * part)
  }

  lanes
}

// Removes the first of the lanes, and returns it.
pub inline fn take_first(edit lanes: Lanes) -> Size {
  require lanes != 0
  claim result < lane_count and has_lane(old lanes, result) and lanes < old lanes
  claim every lane in 0..lane_count {
    has_lane(lanes, lane) == (has_lane(old lanes, lane) and lane != result)
  }

  first = lanes.trailing_zeros()
  lanes &= lanes - 1
  first
}

// The claims above are written in terms of these definitions.

pub spec fn number_in(row: Row, lane: Int) -> F64 {
  if 0 <= lane < lane_count { row[lane / 8][lane % 8] } else { 0.0 }
}

pub spec fn has_lane(lanes: Lanes, lane: Int) -> Bool { has_bit32(lanes, lane) }

pub spec fn changes_only(before: Near, after: Near, slot: Int) -> Bool {
  every other in 0..near_size { other == slot or identical(after[other], before[other]) }
}
