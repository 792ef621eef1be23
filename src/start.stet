// Where a run starts. Each decoder finds its own bit address from this.

import ./program { Labels }

// A label on the first instruction isn't the beginning, since only a run from a label may end at a
// ret.
pub type Start = beginning | label(Label)

// A label's position among the program's labels, and the index of the operation that it names.
pub data Label { position: Size, index: Size }

// Returns none if no instruction has that label.
pub fn Start.at_label(labels: Labels, name: Str) -> Start? {
  claim match labels.value.get(name) {
    some(index) => result is some(:label(label)) and label.index == index
    none => result is none
  }

  position = try labels.value.position(name)
  :label(Label { position, index: labels.value.value_at(position) })
}

// The index of the first operation to run.
pub inline fn Start.index(self) -> Size {
  match self {
    :beginning => 0
    :label(label) => label.index
  }
}
