// The data stack. An operation that faults leaves it as it was.

import ./outcome { Fault }

// Counting from 1, word n is in cells[n]. The top word is kept apart, so that it can stay in one of
// the host's registers.
pub type Stack { cells: List<i32>, depth: Size = 0, top: i32 = 0 }
  claim @depth <= @cells.size

// The words from the bottom up.
pub spec fn Stack.contents(self) -> [i32] {
  if @depth == 0 { [] } else { @cells[1..@depth] + [@top] }
}

pub spec fn Stack.capacity(self) -> Int { @cells.size }

pub inline fn Stack.new(max_depth: Size) -> Stack {
  Stack { cells: List.filled(max_depth, i32(0)) }
}

pub inline fn Stack.words(self) -> List<i32> {
  claim result == @contents()

  if @depth == 0 { [] } else { @cells[1..@depth] + [@top] }
}

pub inline fn Stack.push(edit self, value: i32) fails Fault {
  if @depth >= @cells.size { fail :stack_overflow }
  @cells[@depth] = @top
  @top = value
  @depth += 1
}

pub inline fn Stack.pop(edit self) -> ignorable i32 fails Fault {
  value = @first()
  @depth -= 1
  @top = @cells[@depth]
  value
}

// The top word.
pub inline fn Stack.first(self) -> i32 fails Fault {
  if @depth < 1 { fail :stack_underflow }
  @top
}

// The word under the top one.
pub inline fn Stack.second(self) -> i32 fails Fault {
  if @depth < 2 { fail :stack_underflow }
  @cells[@depth - 1]
}

// Replaces the top word with a function of it.
pub inline fn Stack.apply(edit self, operation: fn(i32) -> i32 fails Fault) fails Fault {
  @top = operation(@first())
}

// Replaces the top two words with a function of them.
pub inline fn Stack.combine(edit self, operation: fn(i32, i32) -> i32 fails Fault) fails Fault {
  @top = operation(@second(), @top)
  @depth -= 1
}

pub inline fn Stack.swap(edit self) fails Fault {
  second = @second()
  @cells[@depth - 1] = @top
  @top = second
}

pub inline fn Stack.rotate(edit self) fails Fault {
  if @depth < 3 { fail :stack_underflow }
  third = @cells[@depth - 2]
  @cells[@depth - 2] = @cells[@depth - 1]
  @cells[@depth - 1] = @top
  @top = third
}
