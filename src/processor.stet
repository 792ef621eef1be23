// The execution core, which every encoding shares.

import ./decoder { Decoder, Listing }
import ./machine { Machine, Stalls }
import ./meaning { Ending, State, ending_of }
import ./number { unzigzag }
import ./outcome { Fault, Outcome, Results, Stopped }
import ./program { is_closed }
import ./stack { Stack }
import ./start { Start }

// All the memory that a run needs. It's allocated without sight of the program.
pub type Core {
  pub readonly machine: Machine,
  stack: Stack,
  returns: List<Size>,
  call_depth: Size = 0,
  pub readonly memory: List<i32>,
  budget: Size,
}
  claim @stack.capacity() == @machine.max_stack_depth and @returns.size == @machine.max_call_depth

pub inline fn Core.new(take memory: List<i32>, machine: Machine) -> Core {
  Core {
    machine,
    stack: Stack.new(machine.max_stack_depth),
    returns: List.filled(machine.max_call_depth, Size(0)),
    memory,
    budget: machine.max_instructions,
  }
}

pub spec fn Core.ending(self, fault: Fault?) -> Ending {
  Ending { stack: @stack.contents(), memory: @memory, budget: @budget, fault }
}

pub spec fn Core.is_new(self) -> Bool {
  @stack.contents().is_empty() and @call_depth == 0 and @budget == @machine.max_instructions
}

// Runs to the end or to a fault, and also returns the decoder's stalls.
pub inline fn Core.run<D: Decoder>(
  edit self,
  take decoder: D,
  start: Start,
  arguments: [i32],
) -> (Fault?, Stalls) {
  spec operations = (old decoder).listing().operations

  proved require @is_new() and is_closed(operations)
  proved require start.index() < operations.size and decoder.is_at(start.index())
  claim @machine == old @machine
  claim @ending(result.0) == ending_of(operations, start, arguments, old @memory, @machine)

  for index, argument in arguments {
    invariant @stack.contents() == arguments[..index]
      and @stack.capacity() == @machine.max_stack_depth

    @stack.push(argument) catch fault { return (fault, decoder.stalls()) }
  }

  fault = @execute(edit decoder, start)
  (fault, decoder.stalls())
}

pub inline fn Core.finish(take self, fault: Fault?, stalls: Stalls) -> Outcome fails Stopped {
  results = Results {
    stack: @stack.words(),
    memory: take @memory,
    instructions: @machine.max_instructions - @budget,
  }

  outcome = Outcome { results, stalls }
  if fault is some(reason) { fail Stopped { fault: reason, outcome } }
  outcome
}

// Whether the core and its decoder are in this state of the unencoded program.
spec fn Core.is_in<D: Decoder>(self, state: State, decoder: D) -> Bool {
  0 <= state.next < decoder.listing().operations.size
    and decoder.is_at(state.next)
    and @has_words_of(state)
    and @call_depth == state.calls.size
    and are_returns(@returns, state.calls, decoder.listing())
}

spec fn Core.has_words_of(self, state: State) -> Bool {
  @stack.contents() == state.stack and @memory == state.memory
}

spec fn are_returns(returns: [Size], calls: [Int], listing: Listing) -> Bool {
  calls.size <= returns.size and every depth, call in calls {
    listing.operations.get(call)?.opcode == :call and listing.ends.get(call) == returns[depth]
  }
}

// Runs to the end, and takes one from the budget for each instruction that completes.
inline fn Core.execute<D: Decoder>(edit self, edit decoder: D, start: Start) -> Fault? {
  spec operations = (old decoder).listing().operations
  spec first = State { stack: (old @stack).contents(), memory: old @memory, next: start.index() }

  proved require is_closed(operations) and @is_in(first, decoder)
  claim @machine == old @machine
  claim @ending(result) == first.run(operations, start, old @budget, @machine)

  var state: ProofOnly<State> = proof_only(first)
  while @budget > 0 {
    invariant decoder.listing() == (old decoder).listing() and @machine == old @machine

    // The core keeps in step with the unencoded program, so the two end alike.
    invariant @is_in(state, decoder)
    invariant state.run(operations, start, @budget, @machine)
      == first.run(operations, start, old @budget, @machine)

    continues = @step(edit decoder, start, state) catch fault { return fault }
    @budget -= 1
    if not continues { return none }
    state = proof_only(state.after(operations[state.next], @machine))
  }

  :instruction_limit
}

// Runs one instruction, and returns false if it ends the run.
inline fn Core.step<D: Decoder>(
  edit self,
  edit decoder: D,
  start: Start,
  state: ProofOnly<State>,
) -> Bool fails Fault {
  spec operation = (old decoder).listing().operations[state.next]
  spec is_last = state.ends_at(operation, start)

  proved require is_closed(decoder.listing().operations) and @is_in(state, decoder)
  claim decoder.listing() == (old decoder).listing()
    and @machine == old @machine
    and @budget == old @budget
  claim if is_last { succeeds and not result and @has_words_of(state) }
  claim if not is_last and state.after(operation, @machine) fails fault {
    fails fault and @has_words_of(state)
  }

  claim if not is_last and state.after(operation, @machine) returns next {
    succeeds and result and @is_in(next, decoder)
  }

  match decoder.opcode() {
    :push => @stack.push(unzigzag(decoder.operand(:push)))
    :get => @stack.push(@memory[checked_address(decoder.operand(:get), @memory.size)])
    :set => {
      address = checked_address(decoder.operand(:set), @memory.size)
      @memory[address] = @stack.pop()
    }
    :load => @stack.apply(address => @memory[checked_address(address, @memory.size)])
    :store => {
      value = @stack.second()
      @memory[checked_address(@stack.first(), @memory.size)] = value
      @stack.pop()
      @stack.pop()
    }
    :dup => @stack.push(@stack.first())
    :drop => @stack.pop()
    :swap => @stack.swap()
    :over => @stack.push(@stack.second())
    :rotate => @stack.rotate()
    :add => @stack.combine((a, b) => a +% b)
    :subtract => @stack.combine((a, b) => a -% b)
    :multiply => @stack.combine((a, b) => a *% b)
    :divide => @stack.combine((a, b) => i32.wrap(Int(a) / checked_divisor(b)))
    :remainder => @stack.combine((a, b) => i32(Int(a) % checked_divisor(b)))
    :negate => @stack.apply(a => i32(0) -% a)
    :bit_and => @stack.combine((a, b) => a & b)
    :bit_or => @stack.combine((a, b) => a | b)
    :bit_xor => @stack.combine((a, b) => a ^ b)
    :shift_left => @stack.combine((a, b) => a <<% (b & 31))
    :shift_right => @stack.combine((a, b) => i32.wrap(u32.wrap(a) >> (b & 31)))
    :shift_right_signed => @stack.combine((a, b) => a >> (b & 31))
    :equal => @stack.combine((a, b) => i32(a == b))
    :less => @stack.combine((a, b) => i32(a < b))
    :less_unsigned => @stack.combine((a, b) => i32(u32.wrap(a) < u32.wrap(b)))
    :jump => decoder.jump_to(decoder.target(:jump))
    :jump_if_zero => {
      target = decoder.target(:jump_if_zero)
      if @stack.pop() == 0 { decoder.jump_to(target) }
    }
    :jump_if_not_zero => {
      target = decoder.target(:jump_if_not_zero)
      if @stack.pop() != 0 { decoder.jump_to(target) }
    }
    :call => {
      target = decoder.target(:call)
      if @call_depth >= @returns.size { fail :call_overflow }
      @returns[@call_depth] = decoder.position()
      @call_depth += 1
      decoder.jump_to(target)
    }
    :ret => {
      if @call_depth == 0 {
        if start is :label(_) { return false }
        fail :return_without_call
      }

      @call_depth -= 1
      decoder.return_to(@returns[@call_depth])
    }
    :halt => return false
    :rejoin => panic("a decoder handles its own markers")
  }

  true
}

inline fn checked_address(address: Int, memory_size: Size) -> Size fails Fault {
  if not 0 <= address < memory_size { fail :bad_address }
  address
}

inline fn checked_divisor(divisor: i32) -> Int fails Fault {
  if divisor == 0 { fail :division_by_zero }
  divisor
}
