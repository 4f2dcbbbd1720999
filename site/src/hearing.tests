const clocks = Clocks { audio: 5000.0, page: 9000.0, latency: 40.0, output: none }

test "a press is timed by what had left the speakers, and not by when its handler ran" {
  wireless = Clocks { ..clocks, output: Output { audio: 4790.0, page: 8990.0 } }
  expect wireless.heard_at(9000.0) == 4800
  expect wireless.heard_at(8930.0) == 4730
}

test "without a believable report from the speakers, the browser's latency is used" {
  output: Output? = each(
    none,
    Output { audio: 0.0, page: 0.0 },
    Output { audio: 4990.0, page: 2000.0 },
    Output { audio: 0.1, page: 8990.0 },
  )
  expect Clocks { ..clocks, output }.heard_at(8930.0) == 4890
}
