// Decides where a program's constants and registers go in a run's frame.
//
// It's shown each trace from the bottom up. So it meets a value's last read first, and gives the
// value a location that's free again above the instruction that writes it. Nearly every program
// then fits in the slots that an op can name.

import ./bytecode { Operand, Register }
import ./code { Location, Slot, near_size }
import ./usage { is_named }

// The first slots are scratch space. An op uses them for values that aren't in slots, and for a
// result that nothing reads. That leaves 0 free to mean no location.
pub const scratch_size = 4

// What never gives its slot back has to leave some for the values that do.
const lasting_limit = 208

const table_bits = 9

// Where an op finds an operand. A constant that didn't get a slot isn't in the frame.
pub type Spot = at(Location) | constant(F64)

pub inline fn Spot.slot(self) -> Slot? {
  if self is :at(location) { Slot.of(location) } else { none }
}

pub type Layout {
  // The frame as a run starts, with the constants in it.
  frame: List<F64>,
  used_slots: Size = scratch_size,

  // Where each register is, and whether it stays there for the whole program.
  locations: List<Location>,
  is_carried: List<Bool>,
  free_slots: List<Slot> = [],
  free_locations: List<Location> = [],

  // The slots of recent constants, by their hashes.
  constants: [Slot; 1 << table_bits] = [0; 1 << table_bits],

  // The location of every constant.
  fixed: ProofOnly<SpecSet<Int>> = proof_only(SpecSet<Int>()),
}
  claim scratch_size <= @used_slots <= near_size <= @frame.size
    and @is_carried.size == @locations.size

  // Every constant in the frame has a slot, so the frame doesn't grow with their number.
  claim every location: Int {
    not @fixed.has(location) or scratch_size <= location < @used_slots
  }
  claim every slot in @constants { slot == 0 or @fixed.has(slot) }

  // No two values share a location, and none is in a location that's free.
  claim every at, location in @locations {
    if location == 0 {
      not @is_carried[at]
    } else {
      is_taken(location, @used_slots, @frame.size)
        and not @fixed.has(location)
        and (every slot in @free_slots { slot != location })
        and not @free_locations.has(location)
        and every other in 0..at { @locations[other] != location }
    }
  }
  claim every at, slot in @free_slots {
    is_taken(slot, @used_slots, @frame.size)
      and not @fixed.has(slot)
      and every other in 0..at { @free_slots[other] != slot }
  }
  claim every at, location in @free_locations {
    near_size <= location < @frame.size
      and not @fixed.has(location)
      and every other in 0..at { @free_locations[other] != location }
  }

pub fn Layout.new(register_limit: Size) -> Layout {
  claim every register: Register { result.location_of(register) == 0 }

  Layout {
    frame: List.filled(near_size, 0.0),
    locations: List<Location>.filled(register_limit, 0),
    is_carried: List.filled(register_limit, false),
  }
}

pub fn Layout.used_size(self) -> Size {
  claim every location: Location { @constant_at(location) is none or location < result }

  if @frame.size > near_size { @frame.size } else { @used_slots }
}

pub fn Layout.into_frame(take self) -> List<F64> {
  claim @is_in(result) and result.size >= near_size and result.size >= @used_size()

  take @frame
}

// Gives a register one location for the whole program.
pub fn Layout.carry(edit self, register: Register) -> Location {
  claim @keeps_locations(old self) and @is_variable(result) and result != 0
  claim every other: Register {
    @location_of(other)
        == (if other == register { Int(result) } else { (old self).location_of(other) })
      and @home_of(other)
        == (if other == register { Int(result) } else { (old self).home_of(other) })
  }

  location = @new_location(lasting_limit)
  @locations[register.number] = location
  @is_carried[register.number] = true
  location
}

// Returns where an instruction finds this operand.
pub inline fn Layout.read(edit self, operand: Operand) -> Spot {
  claim @extends(old self) and @has_at(result, operand)
  claim every other: Register {
    @location_of(other) == (old self).location_of(other)
      or (is_named(operand, other) and (old self).location_of(other) == 0)
  }

  match operand {
    :constant(value) => @constant(value)
    :register(register) => {
      if @locations[register.number] == 0 {
        location: Location = if @free_slots.pop() is some(slot) { slot } else { @spare_location() }
        @locations[register.number] = location
      }

      :at(@locations[register.number])
    }
  }
}

// Whether any instruction below this point, or in another trace, may read the register's value.
pub inline fn Layout.is_read(self, register: Register) -> Bool {
  claim result == (@location_of(register) != 0)

  @locations[register.number] != 0
}

// Returns where an instruction puts its result, which is 0 if nothing reads it.
pub inline fn Layout.write(edit self, register: Register) -> Location {
  claim @extends(old self) and result == (old self).location_of(register) and @is_variable(result)
  claim every other: Register {
    @location_of(other)
      == if other == register { @home_of(other) } else { (old self).location_of(other) }
  }

  location = @locations[register.number]
  if location != 0 and not @is_carried[register.number] {
    @locations[register.number] = 0
    if Slot.of(location) is some(slot) {
      @free_slots.push(slot)
    } else {
      @free_locations.push(location)
    }
  }

  location
}

inline fn Layout.constant(edit self, value: F64) -> Spot {
  claim @keeps_locations(old self) and @has_at(result, :constant(value))

  bits = value.bits()
  bucket = Int(((bits ^ (bits >> 32)) *% 0x9e37_79b9_7f4a_7c15) >> (64 - table_bits))
  slot = @constants[bucket]

  // If another constant has taken its bucket, it's just kept twice.
  if slot != 0 and @frame[slot].bits() == bits { return :at(slot) }
  if @used_slots < lasting_limit { :at(@add_constant(value, bucket)) } else { :constant(value) }
}

fn Layout.add_constant(edit self, value: F64, bucket: Size) -> Slot {
  proved require @used_slots < lasting_limit
  claim @keeps_locations(old self) and identical(@constant_at(result), some(value))

  slot = u8(@new_location(lasting_limit))
  @frame[slot] = value
  @fixed = proof_only(@fixed.with_key(slot))
  @constants[bucket] = slot
  slot
}

fn Layout.spare_location(edit self) -> Location {
  claim @keeps_locations(old self) and @is_spare(result)

  @free_locations.pop() else @new_location(near_size)
}

fn Layout.new_location(edit self, slot_limit: Size) -> Location {
  proved require slot_limit <= near_size
  claim @keeps_locations(old self) and @is_spare(result) and not (old self).is_variable(result)
  claim old @used_slots >= slot_limit or result < near_size

  if @used_slots < slot_limit {
    @used_slots += 1
    return u32(@used_slots - 1)
  }

  @frame.push(0.0)
  u32(@frame.size - 1)
}

// The claims above are written in terms of these definitions.

spec fn is_taken(location: Int, used_slots: Int, frame_size: Int) -> Bool {
  scratch_size <= location < used_slots or near_size <= location < frame_size
}

spec fn Layout.is_spare(self, location: Location) -> Bool {
  is_taken(location, @used_slots, @frame.size)
    and not @fixed.has(location)
    and not @locations.has(location)
    and not @free_locations.has(location)
    and every slot in @free_slots { slot != location }
}

// Where a register is, or 0 if nothing below reads it.
pub spec fn Layout.location_of(self, register: Register) -> Int {
  Int(@locations.get(register.number) else 0)
}

// Where a register is between traces, or 0 if it isn't carried.
pub spec fn Layout.home_of(self, register: Register) -> Int {
  if @is_carried.get(register.number) == true { @location_of(register) } else { 0 }
}

pub spec fn Layout.homes(self) -> [Int] {
  claim every register: Register { (result.get(register.number) else 0) == @home_of(register) }

  range_list(0, @locations.size).map(number => @home_of(Register { number }))
}

pub spec fn Layout.constant_at(self, location: Int) -> F64? {
  if @fixed.has(location) { @frame.get(location) } else { none }
}

// Whether an op may write here.
pub spec fn Layout.is_variable(self, location: Int) -> Bool {
  0 <= location < scratch_size
    or (is_taken(location, @used_slots, @frame.size) and not @fixed.has(location))
}

pub spec fn Layout.has_at(self, spot: Spot, operand: Operand) -> Bool {
  match spot {
    :constant(value) => identical(operand, :constant(value))
    :at(location) => location >= scratch_size and match operand {
      :constant(value) => identical(@constant_at(location), some(value))
      :register(register) => @location_of(register) == location
    }
  }
}

// Whether a frame has the constants.
pub spec fn Layout.is_in(self, frame: [F64]) -> Bool {
  every location: Location {
    @constant_at(location) is none or identical(frame.get(location), @constant_at(location))
  }
}

// Whether each constant is still there, and no variable's location has been given to a constant.
pub spec fn Layout.keeps_locations(self, before: Layout) -> Bool {
  every location: Location {
    (before.constant_at(location) is none
        or identical(@constant_at(location), before.constant_at(location)))
      and (not before.is_variable(location) or @is_variable(location))
  }
}

pub spec fn Layout.extends(self, before: Layout) -> Bool {
  @keeps_locations(before)
    and every register: Register { @home_of(register) == before.home_of(register) }
}
