// Decides which table each instruction is coded with.
//
// An opcode may own a table, which decodes whatever is written after it. The base table decodes the
// rest. Each way of reaching an instruction has to select the same table:
//
//   A jump or a call selects the base table, so every target is coded with that.
//   Falling through selects the previous opcode's table. If it owns one and the instruction is a
//   target, a `rejoin` marker comes between them, and selects the base table. Jumps land after it.
//   A return selects the table that follows `call`, just as if it had fallen through from the call.

import ./opcode { Opcode, opcode_count }
import ./program { Operation }

// A table is named by the opcode that it follows, and the marker is always followed by the base
// one.
pub const base = Opcode.rejoin

// Whether each opcode owns a table.
pub type Owners = [Bool; opcode_count]

pub const no_owners: Owners = [false; opcode_count]

// The table for an operation's opcode, and for the marker before it, if it needs one.
pub data Context { table: Opcode, marker_table: Opcode? }

pub inline fn context_of(operations: [Operation], index: Size, owners: Owners) -> Context {
  require index < operations.size

  // A jump or a call arrives with the base table, and so does the start of a run.
  claim if index == 0 or operations[index].is_target { result.table == base }
  claim if index == 0 { result.marker_table is none }

  // Falling through or returning arrives with the previous opcode's table.
  claim if index > 0 {
    previous = operations[index - 1].opcode
    arriving = if owners[Int(previous)] { previous } else { base }
    match result.marker_table {
      some(marker_table) => marker_table == arriving and result.table == base
      none => result.table == arriving
    }
  }

  inherited = if index == 0 { base } else { table_after(operations[index - 1].opcode, owners) }
  if operations[index].is_target and inherited != base {
    Context { table: base, marker_table: inherited }
  } else {
    Context { table: inherited, marker_table: none }
  }
}

fn table_after(opcode: Opcode, owners: Owners) -> Opcode {
  if owners[Int(opcode)] { opcode } else { base }
}
