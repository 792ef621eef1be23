import bitcore { Image }
import /tests/helpers { images_of }

test "Fibonacci numbers" {
  for image in images_of(fibonacci()) { expect image.run([15]).results.stack == [610] }
}

test "CRC-32's published check value" {
  memory = "123456789".bytes.map(byte => i32(byte))
  for image in images_of(crc32()) {
    expect image.run([9], memory).results.stack == [i32.wrap(0xcbf4_3926)]
  }
}

test "each encoding shrinks the controller, and keeps its results" {
  [fixed, single, dense, packed] = images_of(controller(300)) else panic("there are four encodings")
  expect packed.bytes().size < dense.bytes().size < single.bytes().size < fixed.bytes().size

  memory = List.filled_by(controller_signals, i => i32(i))
  expected = fixed.run([20], memory).results
  expect single.run([20], memory).results == expected
  expect dense.run([20], memory).results == expected
  expect packed.run([20], memory).results == expected
}

test "the demo's controller is about a tenth smaller when it's packed" {
  expect Image.dense(controller(500)).bytes().size == 2_434
  expect Image.packed(controller(500)).bytes().size <= 2_200
}
