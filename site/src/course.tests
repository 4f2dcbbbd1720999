// The phase that follows each pass, where "+" is a clean one.
fn phases_after(passes: Str) -> Text {
  var standing = Standing {}, names = List<Text>()
  for pass in passes.chars {
    standing = standing.after(:solo, 0, pass == '+') else return "{names.join(" ")} over"
    names.push(standing.phase.name)
  }

  names.join(" ")
}

test "three clean passes turn the birds, and a fourth finds the melody" {
  expect phases_after("++++--") == "along along backward answer melody over"
}

test "a slip while playing along puts out no lamp" {
  expect phases_after("+--++") == "along along along along backward"
}

test "two misses turn the birds back, and one clean pass earns two more tries" {
  expect phases_after("+++--+-+") == "along along backward backward along backward backward answer"
}

// The piece that the birds sing each time that they turn back, on a line that has three.
fn pieces_after(passes: Str) -> List<Int?> {
  var standing = Standing {}, pieces = List<Int?>()
  for pass in passes.replace(" ", "").chars {
    was_turned = standing.phase.has_turned
    standing = standing.after(:solo, 2, pass == '+') else panic("the lesson ended")
    if was_turned and standing.phase == :along { pieces.push(standing.piece_index) }
  }

  pieces
}

test "pieces begin at the second turn back, and grow with each clean try until the line is whole" {
  expect pieces_after("+++-- +-- ++ -+-+ ++") == [none, 0, 1, 2]
}

test "two misses lead to the piece before, from the whole line too, and stop at the shortest" {
  expect pieces_after("+++-- +-- ++ ++ +-- +-- +--") == [none, 0, 1, 2, 1, 0, 0]
}
