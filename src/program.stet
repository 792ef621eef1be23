// Builds a program by calls, and resolves its labels.

import ./instruction { Instruction }
import ./number { unzigzag, zigzag }
import ./opcode { Opcode }

// A coded instruction takes under 128 bits, so at this size any jump's distance fits in an i32.
pub const max_program_size = 1 << 24

pub type BuildError = duplicate_label(Text) | unknown_label(Text) | too_long

pub BuildError is Shown {
  fn text(self) -> Text {
    match self {
      :duplicate_label(name) => "the label {name} is placed twice"
      :unknown_label(name) => "the label {name} is used but never placed"
      :too_long => "a program can have at most {max_program_size} instructions"
    }
  }
}

// The operand is a zigzagged constant, a memory address, the index of a target, or else 0.
// `is_target` says that some jump or call leads here.
pub data Operation { opcode: Opcode, operand: u32 = 0, is_target: Bool = false }

// The index of the operation that each label names. A program and its images share one copy.
pub type Labels = Frozen<Map<Text, Size>>

// A finished program.
pub type Program { internal readonly operations: List<Operation>, internal readonly labels: Labels }
  claim is_closed(@operations)
  claim every _, index in @labels.value { index < @operations.size }

// Whether a run can only reach these operations, and can only jump to one that's marked as a
// target.
pub spec fn is_closed(operations: [Operation]) -> Bool {
  not operations.is_empty() and every index, operation in operations {
    operation.opcode is not :rejoin
      and (index + 1 < operations.size or not operation.opcode.continues)
      and if operation.opcode.operand is :target {
        operation.operand < operations.size and operations[operation.operand].is_target
      }
  }
}

// The number of instructions, including a final halt if `finish` added one.
pub fn Program.instruction_count(self) -> Size { @operations.size }

pub type Builder { instructions: List<Instruction> = [], labels: Map<Text, Size> = Map() }

pub fn Builder.new() -> Builder {
  claim result.instructions.is_empty() and result.labels.is_empty()

  Builder {}
}

// Adds instructions to the end of the program.
pub fn Builder.emit(edit self, instructions: [Instruction]) {
  claim @instructions == old @instructions + instructions and @labels == old @labels

  @instructions.extend(instructions)
}

// Names the next instruction. Jumps and calls may use the name before it's placed.
pub fn Builder.label(edit self, name: Str) fails BuildError {
  claim fails == (old @labels).has(name)
  claim @instructions == old @instructions
  claim every other: Text {
    @labels.get(other)
      == if succeeds and other == name {
        some(@instructions.size)
      } else {
        (old @labels).get(other)
      }
  }

  if @labels.has(name) { fail :duplicate_label(name) }
  @labels[name] = @instructions.size
}

// Returns the program so far, with a halt added if it could otherwise run past its end.
pub fn Builder.finish(self) -> Program fails BuildError {
  // The program has the instructions that were emitted, and each branch leads to its label.
  claim if succeeds {
    @instructions.size <= result.operations.size <= @instructions.size + 1
      and every index, operation in result.operations {
        match @instructions.get(index) {
          some(instruction) =>
            operation.opcode == instruction.opcode() and @is_operand(operation.operand, instruction)
          none => operation.opcode is :halt
        }
      }
  }

  // It has just those labels that one of its instructions follows, each where it was placed.
  claim if succeeds {
    every name: Text {
      result.labels.value.get(name) == match @labels.get(name) {
        some(index) if index < result.operations.size => some(index)
        else => none
      }
    }
  }

  // It's refused only for its length, or for a label that was never placed.
  claim if @instructions.size < max_program_size
      and @instructions.all(each => @has_label_of(each)) {
    succeeds
  }

  end = @instructions.size
  if end > max_program_size { fail :too_long }

  var operations =
    @instructions.map(each => Operation { opcode: each.opcode(), operand: @operand(each) })
  targets = operations.filter(each => each.opcode.operand is :target).map(each => each.operand)
  if end == 0 or operations[end - 1].opcode.continues or targets.has(u32(end)) {
    if end == max_program_size { fail :too_long }
    operations.push(Operation { opcode: :halt })
  }

  prove every operation in operations {
    if operation.opcode.operand is :target { targets.has(operation.operand) }
  }

  spec unmarked = operations
  for marked, target in targets {
    invariant operations.size == unmarked.size and every index, operation in operations {
      operation.opcode == unmarked[index].opcode and operation.operand == unmarked[index].operand
    }

    invariant every done in targets[..marked] {
      done < operations.size and operations[done].is_target
    }

    operations[target].is_target = true
  }

  // This takes half as long as a `filter` would.
  var labels = copy @labels
  labels.retain((_, index) => index < operations.size)
  Program { operations, labels: Frozen.of(labels) }
}

spec fn Builder.has_label_of(self, instruction: Instruction) -> Bool {
  match instruction {
    :jump(name) | :jump_if_zero(name) | :jump_if_not_zero(name) | :call(name) => @labels.has(name)
    else => true
  }
}

spec fn Builder.is_operand(self, operand: u32, instruction: Instruction) -> Bool {
  opaque

  match instruction {
    :push(value) => unzigzag(operand) == value
    :get(address) | :set(address) => operand == address
    :jump(name) | :jump_if_zero(name) | :jump_if_not_zero(name) | :call(name) => {
      @labels.get(name) is some(index) and operand == index
    }
    else => true
  }
}

fn Builder.operand(self, instruction: Instruction) -> u32 fails BuildError {
  claim succeeds == @has_label_of(instruction)
  claim if succeeds { @is_operand(result, instruction) }

  match instruction {
    :push(value) => zigzag(value)
    :get(address) | :set(address) => address
    :jump(name) | :jump_if_zero(name) | :jump_if_not_zero(name) | :call(name) => {
      u32(@labels.get(name) else fail :unknown_label(name))
    }
    else => 0
  }
}
