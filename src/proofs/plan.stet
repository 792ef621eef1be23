// What a decoder may conclude from a sound plan, about its branches and its operands' codes.

part of plan

pub proof fn listed_branch_lands(plan: Plan, index: Int) {
  spec end = plan.size_before(index + 1)

  require plan.is_sound(), is_branch(plan.operations, plan.operand_tables.routines(), index)

  claim plan.listing().ends.get(index) == end
  claim plan.listing().starts.get(plan.operations[index].operand)
    == end + unzigzag(plan.stored_operand(index) else 0)
}

pub spec fn Plan.has_operand_code(
  self,
  image: [u8],
  index: Int,
  stored: Codeword<Operand>,
) -> Bool {
  @operations.get(index) is some(operation)
    and stored.is_at(image, @operand_start(index))
    and @number_start(index) == @operand_start(index) + stored.length
    and @is_coded_as(operation, stored.symbol)
}

pub spec fn Plan.is_coded_as(self, operation: Operation, symbol: Operand) -> Bool {
  match symbol {
    :value(value) => @is_listed_as(operation, value)
    :escape => not @operand_tables.lists(operation)
  }
}

// An operand was written with the encoder's table, and the stored one has the same code.
pub proof fn operand_code_is_stored(plan: Plan, image: [u8], index: Int, slot: Slot) {
  require plan.has_stored_tables(), 0 <= index < plan.operations.size
  require plan.has_operand(image, index), slot_of(plan.operations[index].opcode) == slot
  claim if plan.stored_tables.slots[slot].is_empty() {
    plan.number_start(index) == plan.operand_start(index)
      and not plan.operand_tables.lists(plan.operations[index])
  } else {
    any stored in plan.stored_tables.slots[slot] { plan.has_operand_code(image, index, stored) }
  }

  unfold plan.has_stored_tables()
  unfold plan.has_operand(image, index)
}

pub proof fn routine_is_listed(plan: Plan, index: Int) {
  require plan.is_sound(), plan.operations.get(index)?.opcode == :call
  claim plan.listing().ends.get(index) == plan.size_before(index + 1)
  claim plan.listing().starts.get(plan.operations[index].operand)
    == plan.start(plan.operations[index].operand)
}
