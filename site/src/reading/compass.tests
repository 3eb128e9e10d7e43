import ./tokens { tokens_of }

fn read(words: Str) -> (F64, Int)? {
  tokens = tokens_of(words)
  var cursor = Cursor { tokens }
  direction = try read_direction(edit cursor)
  (direction.heading(), direction.choices())
}

expect read("north") == (0.0, 4)
expect read("due W.") == (270.0, 4)
expect read("southwards") == (180.0, 4)
expect read("south-east") == (135.0, 8)
expect read("to the northwest") == (315.0, 8)
expect read("N.N.E.") == (22.5, 16)
expect read("west-southwest") == (247.5, 16)
expect read("north south") is none
expect read("Northampton") is none
expect read("new") is none
