// The execution core, which every encoding shares.

import ./decoder { Decoder }
import ./machine { Machine, Stalls }
import ./number { unzigzag }
import ./outcome { Fault, Outcome, Results, Stopped }
import ./stack { Stack }

// All the memory that a run needs. It's allocated without sight of the program.
pub type Core {
  stack: Stack,
  returns: List<Size>,
  memory: List<i32>,
  budget: Size,
  fault: Fault? = none,
}

pub inline fn Core.new(take memory: List<i32>, machine: Machine) -> Core {
  Core {
    stack: Stack.new(machine.max_stack_depth),
    returns: List.filled(machine.max_call_depth, Size(0)),
    memory,
    budget: machine.max_instructions,
  }
}

// Runs until a halt or a fault.
pub inline fn Core.run<D: Decoder>(edit self, edit decoder: D, arguments: [i32]) {
  {
    for argument in arguments { @stack.push(argument) }
    execute(edit decoder, edit @stack, edit @returns, edit @memory, edit @budget)
  } catch reason {
    @fault = reason
  }
}

pub inline fn Core.finish(take self, stalls: Stalls, machine: Machine) -> Outcome fails Stopped {
  results = Results {
    stack: @stack.words(),
    memory: take @memory,
    instructions: machine.max_instructions - @budget,
  }

  outcome = Outcome { results, stalls }
  if @fault is some(fault) { fail Stopped { fault, outcome } }
  outcome
}

// Runs until a halt, and takes one from the budget for each instruction that completes.
inline fn execute<D: Decoder>(
  edit decoder: D,
  edit stack: Stack,
  edit returns: [Size],
  edit memory: [i32],
  edit budget: Size,
) fails Fault {
  var call_depth: Size = 0
  while budget > 0 {
    match decoder.opcode() {
      :push => stack.push(unzigzag(decoder.operand(:push)))
      :get => stack.push(memory[checked_address(decoder.operand(:get), memory.size)])
      :set => {
        address = checked_address(decoder.operand(:set), memory.size)
        memory[address] = stack.pop()
      }
      :load => stack.apply(address => memory[checked_address(address, memory.size)])
      :store => {
        value = stack.second()
        memory[checked_address(stack.first(), memory.size)] = value
        stack.pop()
        stack.pop()
      }
      :dup => stack.push(stack.first())
      :drop => stack.pop()
      :swap => stack.swap()
      :over => stack.push(stack.second())
      :rotate => stack.rotate()
      :add => stack.combine((a, b) => a +% b)
      :subtract => stack.combine((a, b) => a -% b)
      :multiply => stack.combine((a, b) => a *% b)
      :divide => stack.combine((a, b) => i32.wrap(Int(a) / checked_divisor(b)))
      :remainder => stack.combine((a, b) => i32(Int(a) % checked_divisor(b)))
      :negate => stack.apply(a => i32(0) -% a)
      :bit_and => stack.combine((a, b) => a & b)
      :bit_or => stack.combine((a, b) => a | b)
      :bit_xor => stack.combine((a, b) => a ^ b)
      :shift_left => stack.combine((a, b) => a <<% (b & 31))
      :shift_right => stack.combine((a, b) => i32.wrap(u32.wrap(a) >> (b & 31)))
      :shift_right_signed => stack.combine((a, b) => a >> (b & 31))
      :equal => stack.combine((a, b) => i32(a == b))
      :less => stack.combine((a, b) => i32(a < b))
      :less_unsigned => stack.combine((a, b) => i32(u32.wrap(a) < u32.wrap(b)))
      :jump => decoder.jump_to(decoder.target(:jump))
      :jump_if_zero => {
        target = decoder.target(:jump_if_zero)
        if stack.pop() == 0 { decoder.jump_to(target) }
      }
      :jump_if_not_zero => {
        target = decoder.target(:jump_if_not_zero)
        if stack.pop() != 0 { decoder.jump_to(target) }
      }
      :call => {
        target = decoder.target(:call)
        if call_depth >= returns.size { fail :call_overflow }
        returns[call_depth] = decoder.position()
        call_depth += 1
        decoder.jump_to(target)
      }
      :ret => {
        if call_depth == 0 { fail :return_without_call }
        call_depth -= 1
        decoder.return_to(returns[call_depth])
      }
      :halt => {
        budget -= 1
        return
      }
      :rejoin => panic("a decoder handles its own markers")
    }

    budget -= 1
  }

  fail :instruction_limit
}

inline fn checked_address(address: Int, memory_size: Size) -> Size fails Fault {
  if not 0 <= address < memory_size { fail :bad_address }
  address
}

inline fn checked_divisor(divisor: i32) -> Int fails Fault {
  if divisor == 0 { fail :division_by_zero }
  divisor
}
