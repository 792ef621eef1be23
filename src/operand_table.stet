// The tables that give an opcode's common operands short codes.

import cursor/bits { number_at }
import ./bit_writer { BitWriter }
import ./buffer { Buffer }
import ./code_table { Codeword }
import ./opcode { Opcode }
import ./program { Operation }
import ./symbol { Symbol }

// The opcodes that may have a table. A slot is a place in this list.
pub const slot_opcodes: [Opcode; 4] = [:push, :get, :set, :call]
pub const slot_count = slot_opcodes.size
pub const slot_bits = 2
pub const call_slot = 3

pub type Slot = Int where 0 <= it < slot_count

pub inline table slot_of(opcode: Opcode) -> Slot? {
  :push => 0
  :get  => 1
  :set  => 2
  :call => call_slot
  else  => none
}

// An escape is followed by an operand that's written in the ordinary way. A call's value is a
// routine: its index to the encoder, and in the image its address from the first instruction.
pub type Operand = value(u32) | escape

const width_bits = 6
const escape_width = (1 << width_bits) - 1

// A value is stored as its width in six bits, and then its bits after the leading one. So narrow
// and wide ones can share a table. The escape is a width that no value has.
pub Operand is Symbol {
  filler = :escape

  fn stored_bits(self) -> Size {
    width_bits + if self is :value(value) { tail_width(value.bit_width()) } else { 0 }
  }

  spec fn is_stored(self, image: [u8], start: Int) -> Bool {
    :value(value) = self else return number_at(image, start, width_bits) == escape_width
    width = value.bit_width()
    number_at(image, start, width_bits) == width
      and value == leading_one(width) + number_at(image, start + width_bits, tail_width(width))
  }

  fn store(self, edit writer: BitWriter) {
    match self {
      :escape => writer.write(escape_width, width_bits)
      :value(value) => {
        width = value.bit_width()
        writer.write(u32(width), width_bits)
        writer.write(u32(value - leading_one(width)), tail_width(width))
      }
    }
  }

  fn load(edit buffer: Buffer) -> Operand {
    width = Int(buffer.read(width_bits))
    if width == escape_width { return :escape }
    :value(u32(leading_one(width) + buffer.read(tail_width(width))))
  }
}

fn tail_width(width: Int) -> Size { max(width - 1, 0) }

fn leading_one(width: Int) -> Int {
  if width == 0 { 0 } else { 1 << tail_width(width) }
}

pub type OperandCodes = List<Codeword<Operand>>

// The codes in each slot. There are none for an opcode that has no table.
pub type OperandTables { pub readonly slots: [OperandCodes; slot_count] }
  claim every codes in @slots { codes.is_empty() or code_table.is_canonical(codes) }

pub fn OperandTables.empty() -> OperandTables {
  OperandTables { slots: [OperandCodes(); slot_count] }
}

pub fn OperandTables.with_table(take self, slot: Slot, take codes: OperandCodes) -> OperandTables {
  proved require codes.is_empty() or code_table.is_canonical(codes)

  var slots = @slots
  slots[slot] = codes
  OperandTables { slots }
}

pub fn OperandTables.is_empty(self) -> Bool { @slots.all(codes => codes.is_empty()) }

pub inline fn OperandTables.has_table(self, opcode: Opcode) -> Bool {
  slot_of(opcode) is some(slot) and not @slots[slot].is_empty()
}

// The code that's written for an operation's operand, if its opcode has a table.
pub inline fn OperandTables.code(self, operation: Operation) -> Codeword<Operand>? {
  codes = @slots[try slot_of(operation.opcode)]
  find(codes, :value(operation.operand)) else find(codes, :escape)
}

// The listed values, from the shortest code to the longest.
pub fn OperandTables.values(self, slot: Slot) -> List<u32> {
  @slots[slot].filter_map(code => if code.symbol is :value(value) { value } else { none })
}

// The call table, which is all that distances depend on.
pub inline fn OperandTables.routines(self) -> [Codeword<Operand>] { @slots[call_slot] }

pub inline fn is_listed(codes: [Codeword<Operand>], operand: u32) -> Bool {
  find(codes, :value(operand)) is not none
}

// Whether an operation's code is all that's written of its operand.
pub spec fn OperandTables.lists(self, operation: Operation) -> Bool {
  @code(operation) is some(code) and code.symbol is :value(_)
}

inline fn find(codes: [Codeword<Operand>], symbol: Operand) -> Codeword<Operand>? {
  codes[try codes.find_where(code => code.symbol == symbol)]
}
