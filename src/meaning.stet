// Says, for proofs, what a program computes. It knows nothing of any encoding, and every image is
// proved to give these results.

import ./machine { Machine }
import ./number { unzigzag }
import ./opcode { Opcode }
import ./outcome { Fault, Results }
import ./program { Operation }
import ./start { Start }

// `next` is the index of an operation, and `calls` has those of the calls that haven't returned.
pub spec data State { stack: List<i32>, memory: List<i32>, calls: List<Int> = [], next: Int = 0 }

// `budget` is how many more instructions the machine would have allowed.
pub spec data Ending { stack: List<i32>, memory: List<i32>, budget: Int, fault: Fault? }

pub spec fn Ending.is_reported_as(self, results: Results, fault: Fault?, machine: Machine) -> Bool {
  results.stack == @stack
    and results.memory == @memory
    and results.instructions == machine.max_instructions - @budget
    and fault == @fault
}

pub spec fn ending_of(
  operations: [Operation],
  start: Start,
  arguments: [i32],
  memory: [i32],
  machine: Machine,
) -> Ending {
  opaque

  budget = machine.max_instructions
  if arguments.size > machine.max_stack_depth {
    return Ending {
      stack: arguments[..machine.max_stack_depth],
      memory,
      budget,
      fault: :stack_overflow,
    }
  }

  next = if start is :label(label) { label.index } else { 0 }
  State { stack: arguments, memory, next }.run(operations, start, budget, machine)
}

pub spec fn State.run(
  self,
  operations: [Operation],
  start: Start,
  budget: Int,
  machine: Machine,
) -> Ending {
  decreases budget

  if budget <= 0 { return @end(budget, :instruction_limit) }
  operation = operations.get(@next) else return @end(budget, none)
  if @ends_at(operation, start) { return @end(budget - 1, none) }
  state = @after(operation, machine) catch fault { return @end(budget, fault) }
  state.run(operations, start, budget - 1, machine)
}

// A run ends at a halt. One from a label also ends at a ret with no call to go back to.
pub spec fn State.ends_at(self, operation: Operation, start: Start) -> Bool {
  operation.opcode is :halt
    or (start is :label(_) and operation.opcode is :ret and @calls.is_empty())
}

spec fn State.end(self, budget: Int, fault: Fault?) -> Ending {
  Ending { stack: @stack, memory: @memory, budget, fault }
}

pub spec fn State.after(self, operation: Operation, machine: Machine) -> State fails Fault {
  opaque

  Operation { opcode, operand, .. } = operation
  match opcode {
    :push => @pushed(unzigzag(operand), machine)
    :get => @pushed(@memory[@address(operand)], machine)
    :set => {
      address = @address(operand)
      State { ..@replaced(1, []), memory: @memory.with_item_at(address, @word(0)) }
    }
    :load => @replaced(1, [@memory[@address(@word(0))]])
    :store => {
      value = @word(1)
      State { ..@replaced(2, []), memory: @memory.with_item_at(@address(@word(0)), value) }
    }
    :dup => @pushed(@word(0), machine)
    :drop => @replaced(1, [])
    :swap => @replaced(2, [@word(0), @word(1)])
    :over => @pushed(@word(1), machine)
    :rotate => @replaced(3, [@word(1), @word(0), @word(2)])
    :negate => @replaced(1, [i32(0) -% @word(0)])
    :jump => State { ..self, next: operand }
    :jump_if_zero | :jump_if_not_zero => {
      is_taken = (@word(0) == 0) == (opcode is :jump_if_zero)
      State { ..@replaced(1, []), next: if is_taken { Int(operand) } else { @next + 1 } }
    }
    :call if @calls.size >= machine.max_call_depth => fail :call_overflow
    :call => State { ..self, calls: @calls + [@next], next: operand }
    :ret => {
      call = @calls.last() else fail :return_without_call
      State { ..self, calls: @calls[..@calls.size - 1], next: call + 1 }
    }
    :halt | :rejoin => self
    else => @replaced(2, [combined(opcode, @word(1), @word(0))])
  }
}

spec fn combined(opcode: Opcode, a: i32, b: i32) -> i32 fails Fault {
  match opcode {
    :add => a +% b
    :subtract => a -% b
    :multiply => a *% b
    :divide | :remainder if b == 0 => fail :division_by_zero
    :divide => i32.wrap(Int(a) / Int(b))
    :remainder => i32(Int(a) % Int(b))
    :bit_and => a & b
    :bit_or => a | b
    :bit_xor => a ^ b
    :shift_left => a <<% (b & 31)
    :shift_right => i32.wrap(u32.wrap(a) >> (b & 31))
    :shift_right_signed => a >> (b & 31)
    :equal => i32(a == b)
    :less => i32(a < b)
    else => i32(u32.wrap(a) < u32.wrap(b))
  }
}

// The word that has this many above it.
spec fn State.word(self, depth: Int) -> i32 fails Fault {
  @stack.get(@stack.size - 1 - depth) else fail :stack_underflow
}

spec fn State.address(self, address: Int) -> Int fails Fault {
  if 0 <= address < @memory.size { address } else { fail :bad_address }
}

// Replaces the top `count` words, and goes on to the next operation.
spec fn State.replaced(self, count: Size, words: [i32]) -> State fails Fault {
  if @stack.size < count { fail :stack_underflow }
  State { ..self, stack: @stack[..@stack.size - count] + words, next: @next + 1 }
}

spec fn State.pushed(self, word: i32, machine: Machine) -> State fails Fault {
  if @stack.size >= machine.max_stack_depth { fail :stack_overflow }
  @replaced(0, [word])
}
