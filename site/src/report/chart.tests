import ../rules/logbook { Sample }

fn approach_to_floor_2(samples: [(Int, Bool)]) -> Approach {
  path = samples.map(((height_mm, is_gate_open)) => Sample { height_mm, is_gate_open })
  Approach { floor: 2, step_mm: 0, load_kg: 64, brake_celsius: 20, path }
}

test "the line runs across the chart, with level in the middle and high at the top" {
  approach = approach_to_floor_2([(200, false), (3300, false), (3190, true), (3200, true)])

  // 76 × asinh(mm / 8) / asinh(3000 / 8) is 37.0 for 100 mm, and 12.0 for 10 mm.
  expect line(approach) == "50,76 150,-37 250,12 350,0"
}

test "each time that the gate was open is shaded" {
  gates = [false, true, true, false, false, true]
  expect open_spans(approach_to_floor_2(gates.map(is_open => (3200, is_open)))) == [(1, 2), (5, 5)]
}

test "a path of one sample can be drawn" {
  expect line(approach_to_floor_2([(3200, true)])) == "50,0"
}
