// The phase that follows each pass, where "+" is a clean one.
fn phases_after(passes: Str) -> Text {
  var standing = Standing {}, names = List<Text>()
  for pass in passes.chars {
    standing = standing.after(:solo, pass == '+') else return "{names.join(" ")} over"
    names.push(standing.phase.name)
  }

  names.join(" ")
}

test "three clean passes turn the birds, and a fourth finds the melody" {
  expect phases_after("++++--") == "along along backward answer melody over"
}

test "a slip while playing along puts out no lamp" {
  expect phases_after("+--++") == "along along along along backward"
}

test "two misses turn the birds back, and one clean pass earns two more tries" {
  expect phases_after("+++--+-+") == "along along backward backward along backward backward answer"
}
