// A plain interpreter of unencoded instructions. It calls none of the package's code.

import bitcore { Fault, Instruction, Machine, Results }

const word_count = 1 << 32

pub data Ending { results: Results, fault: Fault? }

// Each label is the index of its instruction, written in decimal.
fn index_of(label: Str) -> Int { label.to_int() else panic("a test's labels are numbers") }

type State {
  stack: List<Int>,
  memory: List<Int>,
  returns: List<Int> = [],
  next: Int?,
  is_from_label: Bool,
  has_jumped: Bool = false,
}

// An instruction that was begun, and whether it then jumped, called or returned.
pub data Step { index: Int, instruction: Instruction, has_jumped: Bool = false }

pub fn run(
  source: [Instruction],
  arguments: [i32],
  memory: [i32],
  machine: Machine,
  label: Str? = none,
) -> Ending {
  var steps = List<Step>()
  run_recording(source, arguments, memory, machine, edit steps, label)
}

pub fn run_recording(
  source: [Instruction],
  arguments: [i32],
  memory: [i32],
  machine: Machine,
  edit steps: List<Step>,
  label: Str? = none,
) -> Ending {
  var state = State {
    stack: arguments.map(n => Int(n)),
    memory: memory.map(n => Int(n)),
    next: index_of(label else "0"),
    is_from_label: label is not none,
  }

  var instructions = 0
  var fault: Fault? = none
  while state.next is some(index) {
    if instructions == machine.max_instructions {
      fault = :instruction_limit
      break
    }

    steps.push(Step { index, instruction: source[index] })
    state = after(state, source[index], index, machine) catch reason {
      fault = reason
      break
    }

    steps[instructions].has_jumped = state.has_jumped
    instructions += 1
  }

  stack = state.stack.map(n => i32(n))
  Ending { results: Results { stack, memory: state.memory.map(n => i32(n)), instructions }, fault }
}

fn after(take state: State, instruction: Instruction, index: Int, machine: Machine) -> State
    fails Fault {
  state.next = index + 1
  state.has_jumped = false
  match instruction {
    :push(value) => state.push([Int(value)])
    :get(address) => state.push([state.memory[state.checked(address)]])
    :set(address) => state.store(state.checked(address))
    :load => {
      address = state.pop()
      state.push([state.memory[state.checked(address)]])
    }
    :store => {
      address = state.pop()
      state.store(address)
    }
    :drop => { _ = state.pop() }
    :dup => {
      a = state.pop()
      state.push([a, a])
    }
    :negate => {
      a = state.pop()
      state.push([-a])
    }
    :rotate => {
      (c, b, a) = (state.pop(), state.pop(), state.pop())
      state.push([b, c, a])
    }
    :jump(label) => state.jump(index_of(label))
    :jump_if_zero(label) => if state.pop() == 0 { state.jump(index_of(label)) }
    :jump_if_not_zero(label) => if state.pop() != 0 { state.jump(index_of(label)) }
    :call(label) => {
      state.returns.push(index + 1)
      state.jump(index_of(label))
    }
    :ret if state.is_from_label and state.returns.is_empty() => state.next = none
    :ret => {
      caller = state.returns.pop() else fail :return_without_call
      state.jump(caller)
    }
    :halt => state.next = none
    else => {
      (b, a) = (state.pop(), state.pop())
      state.push(of_two_words(instruction, a, b))
    }
  }

  if state.stack.size > machine.max_stack_depth { fail :stack_overflow }
  if state.returns.size > machine.max_call_depth { fail :call_overflow }
  state
}

fn of_two_words(instruction: Instruction, a: Int, b: Int) -> List<Int> fails Fault {
  scale = 2.pow(b.floor_mod(32))
  match instruction {
    :swap => [b, a]
    :over => [a, b, a]
    :add => [a + b]
    :subtract => [a - b]
    :multiply => [a * b]
    :divide | :remainder if b == 0 => fail :division_by_zero
    :divide => [a / b]
    :remainder => [a - a / b * b]
    :bit_and => [a & b]
    :bit_or => [a | b]
    :bit_xor => [a ^ b]
    :shift_left => [a * scale]
    :shift_right => [a.floor_mod(word_count) / scale]
    :shift_right_signed => [a.floor_div(scale)]
    :equal => [Int(a == b)]
    :less => [Int(a < b)]
    :less_unsigned => [Int(a.floor_mod(word_count) < b.floor_mod(word_count))]
    else => panic("the instruction doesn't take two words")
  }
}

fn State.push(edit self, values: [Int]) {
  for value in values {
    @stack.push((value + word_count / 2).floor_mod(word_count) - word_count / 2)
  }
}

fn State.jump(edit self, index: Int) {
  @next = index
  @has_jumped = true
}

fn State.pop(edit self) -> Int fails Fault { @stack.pop() else fail :stack_underflow }

fn State.checked(self, address: Int) -> Int fails Fault {
  if address < 0 or address >= @memory.size { fail :bad_address }
  address
}

fn State.store(edit self, address: Int) fails Fault {
  value = @pop()
  @memory[@checked(address)] = value
}
