// What a run returns.

import ./machine { Stalls }

// What the program computed, which doesn't depend on its encoding. The stack is listed bottom
// first.
pub data Results { stack: List<i32>, memory: List<i32>, instructions: Size }

pub data Outcome { results: Results, stalls: Stalls }

// Each instruction takes one cycle, apart from its stalls.
pub fn Outcome.cycles(self) -> Int { @results.instructions + @stalls.total() }

pub table Fault       | description: Str {
  stack_underflow     | "the stack had too few words"
  stack_overflow      | "the stack would pass the machine's max_stack_depth"
  call_overflow       | "calls would pass the machine's max_call_depth"
  return_without_call | "a return had no call to go back to"
  bad_address         | "an address was outside data memory"
  division_by_zero    | "a divisor was zero"
  instruction_limit   | "the run reached the machine's max_instructions"
}

// A run that didn't reach a halt. The instruction at fault changed nothing, and isn't counted.
pub data Stopped { fault: Fault, outcome: Outcome }

pub Stopped is Shown {
  fn text(self) -> Text {
    "stopped after {@outcome.results.instructions.with_noun("instruction", "instructions")}: {@fault.description}"
  }
}

// A run that never started, because the program has no such label or no instruction follows it.
pub data Refused { label: Text }

pub Refused is Shown {
  fn text(self) -> Text { "no instruction has the label {@label}" }
}
