// A plain model of an image's size, by format.stet's format. It's given the lengths of the tables'
// codes, and works out the addresses, the distances and their number codes for itself.

import random
import /tests/sources
import ./buffer { Buffer }
import ./census { without_table, without_value }
import ./context { Owners, context_of }
import ./image { Image }
import ./machine { Machine }
import ./opcode { Opcode, opcode_count }
import ./operand_table { slot_of }
import ./orders { Orders }
import ./packing
import ./program { Program }

const with_values = [Opcode.push, :get, :set]
const with_distances = [Opcode.jump, :jump_if_zero, :jump_if_not_zero, :call]

// `bits` leaves out any distance. Only an instruction that's written with one has a `target`.
data Piece { opcode: Opcode, marker_bits: Int, bits: Int, target: Int? }

// `header_bits` leaves out the branches' orders, and the digits of the routines' addresses.
data Sketch { header_bits: Int, routines: List<u32>, pieces: List<Piece> }

// An image's size, and each distance as it's written.
data Measured { bits: Int, distances: List<(Opcode, Int)> }

fn number_bits(number: Int, order: Int) -> Int {
  zeros = ((number >> order) + 1).bit_width() - 1
  zeros + 1 + zeros + order
}

fn sketch_of(coder: Coder, owners: Owners) -> Sketch {
  codebook = Outline.new(coder, owners).codebook
  pieces = List.filled_by(coder.operations.size, index => {
    operation = coder.operations[index]
    opcode = operation.opcode
    context = context_of(coder.operations, index, owners)
    var piece = Piece {
      opcode,
      marker_bits: 0,
      bits: codebook.code(context.table, opcode).length,
      target: none,
    }

    if context.marker_table is some(table) {
      piece.marker_bits = codebook.code(table, :rejoin).length
    }

    if coder.operand_tables.code(operation) is some(code) {
      piece.bits += code.length
      if code.symbol is :value(_) { return piece }
    }

    match opcode.operand {
      :absent => {}
      :constant | :address => {
        slot = with_values.find(opcode) else panic("the opcode has a value")
        piece.bits += number_bits(operation.operand, coder.value_orders[slot])
      }
      :target => piece.target = Int(operation.operand)
    }

    piece
  })

  // Each table has a prefix of 6 or 8 bits, except that the base one has just the final zero.
  routines = coder.operand_tables.values(call_slot)
  var header_bits = coder.value_orders.sum(order => number_bits(order, 1)) - 5
  for codes in codebook.tables {
    if not codes.is_empty() { header_bits += 6 + code_table.size(codes) }
  }

  for codes in coder.operand_tables.slots {
    if not codes.is_empty() { header_bits += 8 + code_table.size(codes) }
  }

  Sketch { header_bits: header_bits - routines.sum(routine => digits(routine)), routines, pieces }
}

fn digits(value: Int) -> Int { max(value.bit_width() - 1, 0) }

// Lengthens the distances' codes until every branch reaches its target.
fn measure(sketch: Sketch, orders: Orders) -> Measured {
  Sketch { header_bits, routines, pieces } = sketch
  var sizes = List.filled(pieces.size, 0)
  loop {
    var starts = List<Int>(), end = 0
    for index, piece in pieces {
      starts.push(end + piece.marker_bits)
      end += piece.marker_bits + piece.bits + sizes[index]
    }

    var distances = List<(Opcode, Int)>(), needed = copy sizes
    for index, piece in pieces {
      target = piece.target else continue
      distance = starts[target] - (starts[index] + piece.bits + sizes[index])
      written = if distance < 0 { -2 * distance - 1 } else { 2 * distance }
      distances.push((piece.opcode, written))
      needed[index] = number_bits(written, orders[Int(piece.opcode)])
    }

    if needed == sizes {
      order_bits = with_distances.sum(opcode => number_bits(orders[Int(opcode)], 1))
      address_bits = routines.sum(routine => digits(starts[routine]))
      return Measured { bits: header_bits + order_bits + address_bits + end, distances }
    }

    sizes = needed
  }
}

// The order that writes an opcode's distances in the fewest bits, with or without its own.
fn fit(measured: Measured, opcode: Opcode, counts_itself: Bool) -> Int {
  own = measured.distances.filter(each => each.0 == opcode)
  totals = List.filled_by(32, order => {
    own.sum(each => number_bits(each.1, order)) + Int(counts_itself) * number_bits(order, 1)
  })

  totals.find_min_by(bits => bits) else panic("there are 32 orders")
}

// The image's size, once its codes have been fitted again for as long as that shortens it.
fn fitted_bits(sketch: Sketch, orders: Orders) -> Int {
  held = measure(sketch, orders)
  for counts_itself in [true, false] {
    var fitted = copy orders
    for opcode in with_distances { fitted[Int(opcode)] = fit(held, opcode, counts_itself) }
    if measure(sketch, fitted).bits < held.bits { return fitted_bits(sketch, fitted) }
  }

  held.bits
}

fn orders_of(image: Image) -> Orders {
  var buffer = Buffer.new(image.bytes(), Machine {}), orders = [Order(0); opcode_count]
  for opcode in with_values[..] + with_distances {
    orders[Int(opcode)] = number.read(edit buffer, 1)
  }

  orders
}

fn owners_of(image: Image, left_out: Opcode? = none) -> Owners {
  var owners = no_owners
  for extra in image.extra_tables { owners[Int(extra.after)] = extra.after != left_out }
  owners
}

fn any_program(edit rng: random.Rng) -> Program {
  size = 1 + rng.below(200)
  sources.build(
    if rng.below(4) == 0 {
      sources.generate_repetitive(edit rng, size)
    } else {
      sources.generate_local(edit rng, size)
    }
  )
}

// Each coded image, and a coder that has its operand tables.
fn coded_images(program: Program) -> List<(Image, Coder)> {
  [
    (Image.single_table(program), Coder.new(program.operations)),
    (Image.dense(program), Coder.new(program.operations)),
    (Image.packed(program), packing.choose(program.operations, 32).fitter.coder),
  ]
}

test "fitting the codes again to an image's own distances never makes it shorter" (seed: u64) {
  var rng = random.new(seed)
  program = any_program(edit rng)
  for (image, coder) in coded_images(program) {
    sketch = sketch_of(coder, owners_of(image))
    expect measure(sketch, orders_of(image)).bits == image.bits.total()
    expect fitted_bits(sketch, orders_of(image)) == image.bits.total()
  }
}

test "an extra table saves all that's reported, once the codes are fitted without it" (seed: u64) {
  var rng = random.new(seed)
  program = any_program(edit rng)
  for (image, coder) in coded_images(program) {
    for extra in image.extra_tables {
      without = fitted_bits(sketch_of(coder, owners_of(image, extra.after)), orders_of(image))
      expect without - image.bits.total() >= extra.saved_bits - extra.occupied_bits
    }
  }
}

test "operand tables and their values pay, once the codes are fitted without them" (seed: u64) {
  var rng = random.new(seed)
  program = any_program(edit rng)
  (image, chosen) = (Image.packed(program), packing.choose(program.operations, 32))
  (owners, orders) = (owners_of(image), orders_of(image))
  for reported in image.operand_tables {
    census = chosen.censuses[slot_of(reported.opcode) else panic("its opcode has a slot")]
    without =
      fitted_bits(sketch_of(without_table(copy chosen.fitter, census).coder, owners), orders)
    expect without - image.bits.total() >= reported.saved_bits - reported.occupied_bits
    for value in chosen.fitter.coder.operand_tables.values(census.slot) {
      unlisted = sketch_of(without_value(copy chosen.fitter, census, value).coder, owners)
      expect fitted_bits(unlisted, orders) > image.bits.total()
    }
  }
}

test "an image's only table isn't said to save more than the simpler encoding shows" (seed: u64) {
  var rng = random.new(seed)
  program = any_program(edit rng)
  (single, dense, packed) =
    (Image.single_table(program), Image.dense(program), Image.packed(program))
  if dense.extra_tables is [only] {
    expect single.bits.total() - dense.bits.total() >= only.saved_bits - only.occupied_bits
  }

  if packed.operand_tables is [only] and owners_of(packed) == owners_of(dense) {
    expect dense.bits.total() - packed.bits.total() >= only.saved_bits - only.occupied_bits
  }
}
