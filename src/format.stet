// A coded image, which encoder.stet writes and coded.stet decodes. It's one bit stream:
//
//   the order of the operands of each opcode that has them, as a number (number.stet)
//   the base table (code_table.stet)
//   for each extra table, a one, the opcode that owns it, and the table
//   for each operand table, a one, `rejoin` as its owner, its slot and itself (operand_table.stet)
//   a zero
//   the instructions, each an opcode's code and any operand, with markers among them (context.stet)
//
// An operand is a number, unless its opcode has a table. Then it's a code, and a number only
// follows an escape. A branch's number is its distance (branches.stet).

import ./context { base, context_of }
import ./opcode { Opcode }
import ./plan { Plan }
import ./start { Start }

// What a decoder needs in order to begin at an operation: how many bits after the header it is, and
// which table it's coded with.
pub data EntryPoint { offset: Size, table: Opcode }

// Whether it's the operation's first bit, after any marker, and has the table that codes it.
pub spec fn EntryPoint.leads_to(self, plan: Plan, index: Int) -> Bool {
  0 <= index < plan.operations.size
    and plan.code_start + @offset == plan.start(index)
    and @table == context_of(plan.operations, index, plan.owners).table
}

// Each is proved to hold its plan, so the decoder never meets a malformed image.
pub type CodedImage {
  pub readonly bytes: List<u8>,
  // One for each label. They aren't in program memory, and a run is given at most one of them.
  pub readonly entry_points: List<EntryPoint>,
  pub readonly plan: ProofOnly<Plan>,
}
  claim @plan.is_sound() and @plan.is_stored(@bytes)
  claim @bytes.size == @plan.size().ceil_div(8)

pub fn CodedImage.new(
  take bytes: List<u8>,
  take entry_points: List<EntryPoint>,
  plan: ProofOnly<Plan>,
) -> CodedImage {
  proved require plan.is_sound(), plan.is_stored(bytes), bytes.size == plan.size().ceil_div(8)

  CodedImage { bytes, entry_points, plan }
}

pub inline fn CodedImage.entry_point(self, start: Start) -> EntryPoint {
  match start {
    :beginning => EntryPoint { offset: 0, table: base }
    :label(label) => @entry_points[label.position]
  }
}

pub spec fn CodedImage.can_start_at(self, start: Start) -> Bool {
  if start is :label(label) {
    @entry_points.get(label.position) is some(point) and point.leads_to(@plan, label.index)
  }
}

pub spec fn CodedImage.has_entry_points_of(self, labeled: [Size]) -> Bool {
  @entry_points.size == labeled.size
    and every position, point in @entry_points { point.leads_to(@plan, labeled[position]) }
}
