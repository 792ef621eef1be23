// What a user is told about an image: where its bits go, and what its tables hold. savings.stet
// measures what each table saves.

import ./code_table { CodeLength, Codeword }
import ./codebook { Codebook }
import ./number { unzigzag }
import ./opcode { Opcode }
import ./operand_table { OperandCodes, OperandTables, slot_opcodes }

// How many of an image's bits go to each purpose. `tables` is all that precedes the instructions.
pub data Bits { tables: Int = 0, opcodes: Int = 0, operands: Int = 0, markers: Int = 0 }

pub fn Bits.total(self) -> Int { @tables + @opcodes + @operands + @markers }

// An opcode's code, which is the low `length` bits of `bits`.
pub data Code { opcode: Opcode, length: CodeLength, bits: u8 }

// The table that decodes whatever follows the opcode `after`. Without it, the rest of the image
// would be `saved_bits` longer.
pub data ExtraTable { after: Opcode, codes: List<Code>, occupied_bits: Int, saved_bits: Int }
  where saved_bits > occupied_bits

// A value is a constant, an address, or the number of a routine's first instruction, counting from
// 0. Its code is the low `length` bits of `bits`.
pub data ValueCode { value: Int, length: CodeLength, bits: u8 }

pub data EscapeCode { length: CodeLength, bits: u8 }

// The table for one opcode's operands, with the shortest codes first. Without it, the rest of the
// image would be `saved_bits` longer.
pub data OperandTable {
  opcode: Opcode,
  values: List<ValueCode>,
  escape: EscapeCode?,
  occupied_bits: Int,
  saved_bits: Int,
} where saved_bits > occupied_bits

pub fn opcode_codes(codebook: Codebook, table: Opcode) -> List<Code> {
  claim are_codes_of(result, codebook, table)

  codebook.tables[Int(table)].map(code => Code {
    opcode: code.symbol,
    length: code.length,
    bits: code.bits,
  })
}

pub fn value_codes(opcode: Opcode, codes: OperandCodes) -> List<ValueCode> {
  codes.filter_map(code => {
    :value(operand) = code.symbol else return none
    value = if opcode.operand is :constant { Int(unzigzag(operand)) } else { Int(operand) }
    ValueCode { value, length: code.length, bits: code.bits }
  })
}

pub fn escape_code(codes: OperandCodes) -> EscapeCode? {
  code = try codes.first_where(code => code.symbol is :escape)
  EscapeCode { length: code.length, bits: code.bits }
}

// Whether the reported codes are those of this table.
pub spec fn are_codes_of(codes: [Code], codebook: Codebook, table: Opcode) -> Bool {
  codebook.tables.get(Int(table)) is some(stored)
    and stored.size == codes.size
    and every index, code in codes {
      stored[index] == Codeword { symbol: code.opcode, length: code.length, bits: code.bits }
    }
}

// Whether just the opcodes that have a table are in the report.
pub spec fn are_reported(tables: OperandTables, report: [OperandTable]) -> Bool {
  every slot, codes in tables.slots {
    codes.is_empty() != report.any(reported => reported.opcode == slot_opcodes[slot])
  }
}
