// A coded image, which encoder.stet writes and coded.stet decodes. It's one bit stream:
//
//   the order of the operands of each opcode that has them, as a number (number.stet)
//   the base table (code_table.stet)
//   for each extra table, a one, the opcode that owns it, and the table
//   for each operand table, a one, `rejoin` as its owner, its slot and itself (operand_table.stet)
//   a zero
//   the instructions, each an opcode's code and any operand, with markers among them (context.stet)
//
// An operand is a number, unless its opcode has a table. Then it's a code, and a number only
// follows an escape. A branch's number is its distance (branches.stet).

import ./plan { Entry, Plan }

// Each is proved to hold its plan, so the decoder never meets a malformed image.
pub type CodedImage {
  pub readonly bytes: List<u8>,
  // One for each label. They aren't in program memory, and a run is given at most one of them.
  pub readonly entries: List<Entry>,
  pub readonly plan: ProofOnly<Plan>,
}
  claim @plan.is_sound() and @plan.is_stored(@bytes)
  claim @bytes.size == @plan.size().ceil_div(8)

pub fn CodedImage.new(
  take bytes: List<u8>,
  take entries: List<Entry>,
  plan: ProofOnly<Plan>,
) -> CodedImage {
  proved require plan.is_sound(), plan.is_stored(bytes), bytes.size == plan.size().ceil_div(8)

  CodedImage { bytes, entries, plan }
}

pub spec fn CodedImage.has_entries_of(self, labeled: [Size]) -> Bool {
  @entries.size == labeled.size
    and every position, entry in @entries { @plan.is_entry_of(entry, labeled[position]) }
}
