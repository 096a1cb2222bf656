test "cells agree with a plain list, however many materials they have" {
  variety = each(1, 2, 3, 4, 15, 16, 17, 300)
  var cells = Cells.uniform(7), model = List.filled(512, Material(7))
  for step in 0..700 {
    (index, material) = (step * 37 % 512, Material(65535 - step % variety))
    cells.set(index, material)
    model[index] = material
  }

  expect List.filled_by(512, index => cells.get(index)) == model
  expect (cells is :few(_)) == (variety < 4)
  expect (cells is :many(_)) == (variety >= 16)
}
