// Decides where a program's constants and registers go in a run's frame.
//
// It's shown each trace from the bottom up. So it meets a value's last read first, and gives the
// value a location that's free again above the instruction that writes it. Nearly every program
// then fits in the slots that an op can name.

import ./bytecode { Operand, Register }
import ./code { Location, Slot, near_size }

// The first slots are scratch space. An op uses them for values that aren't in slots, and for a
// result that nothing reads. That leaves 0 free to mean no location.
const scratch_size = 4

// What never gives its slot back has to leave some for the values that do.
const lasting_limit = 208

const table_bits = 9

pub type Layout {
  // The frame as a run starts, with the constants in it.
  frame: List<F64>,
  used_slots: Size = scratch_size,

  // Where each register is, and whether it stays there for the whole program.
  locations: List<Location>,
  is_carried: List<Bool>,
  free_slots: List<Slot> = [],
  free_locations: List<Location> = [],

  // The slots of recent constants, by their hashes.
  constants: [Slot; 1 << table_bits] = [0; 1 << table_bits],
}

pub fn Layout.new(register_limit: Size) -> Layout {
  Layout {
    frame: List.filled(near_size, 0.0),
    locations: List<Location>.filled(register_limit, 0),
    is_carried: List.filled(register_limit, false),
  }
}

pub fn Layout.used_size(self) -> Size {
  if @frame.size > near_size { @frame.size } else { @used_slots }
}

pub fn Layout.into_frame(take self) -> List<F64> { take @frame }

// Gives a register one location for the whole program.
pub fn Layout.carry(edit self, register: Register) -> Location {
  location = @new_location(lasting_limit)
  @locations[register.number] = location
  @is_carried[register.number] = true
  location
}

// Returns where an instruction finds this operand.
pub inline fn Layout.read(edit self, operand: Operand) -> Location {
  match operand {
    :constant(value) => @constant(value)
    :register(register) => {
      if @locations[register.number] == 0 {
        location: Location = if @free_slots.pop() is some(slot) { slot } else { @spare_location() }
        @locations[register.number] = location
      }

      @locations[register.number]
    }
  }
}

// Whether any instruction below this point, or in another trace, may read the register's value.
pub inline fn Layout.is_read(self, register: Register) -> Bool { @locations[register.number] != 0 }

// Returns where an instruction puts its result, which is 0 if nothing reads it.
pub inline fn Layout.write(edit self, register: Register) -> Location {
  location = @locations[register.number]
  if location != 0 and not @is_carried[register.number] {
    @locations[register.number] = 0
    if Slot.of(location) is some(slot) {
      @free_slots.push(slot)
    } else {
      @free_locations.push(location)
    }
  }

  location
}

inline fn Layout.constant(edit self, value: F64) -> Location {
  bits = value.bits()
  bucket = Int(((bits ^ (bits >> 32)) *% 0x9e37_79b9_7f4a_7c15) >> (64 - table_bits))
  slot = @constants[bucket]

  // If another constant has taken its bucket, it's just kept twice.
  if slot != 0 and @frame[slot].bits() == bits { slot } else { @add_constant(value, bucket) }
}

fn Layout.add_constant(edit self, value: F64, bucket: Size) -> Location {
  location = @new_location(lasting_limit)
  @frame[location] = value
  if Slot.of(location) is some(slot) { @constants[bucket] = slot }
  location
}

fn Layout.spare_location(edit self) -> Location {
  @free_locations.pop() else @new_location(near_size)
}

fn Layout.new_location(edit self, slot_limit: Size) -> Location {
  if @used_slots < slot_limit {
    @used_slots += 1
    return u32(@used_slots - 1)
  }

  @frame.push(0.0)
  u32(@frame.size - 1)
}
