const cut_in = CurvePoint { speed: 4, power: 100, thrust: 0.8 }
const cut_out = CurvePoint { speed: 20, power: 1_700, thrust: 0.4 }

test "the curve is straight between its points, and zero outside them" {
  model = Turbine.of(100, [cut_in, cut_out])
  expect [3.99, 4.0, 8.0, 20.0, 20.01].map(speed => model.power_at(speed))
    == [0.0, 100.0, 500.0, 1_700.0, 0.0]
  expect model.thrust_at(4.0) == 0.8 and model.thrust_at(21.0) == 0.0
}

test "a curve that's too short or out of order is refused" {
  expect Turbine.of(100, [cut_in]) fails Refusal { reason: :bad, .. }
  expect Turbine.of(100, [cut_out, cut_in]) fails Refusal { reason: :bad, .. }
  expect Turbine.of(100, [cut_in, cut_in]) fails Refusal { reason: :bad, .. }
}
