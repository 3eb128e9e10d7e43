// A choice picks one landmark for each name on a label, by its position among that name's
// candidates.

// Every way to take one item from each list.
pub fn all_choices(options: [List<Size>]) -> List<List<Size>> {
  claim every choice: List<Size> { result.has(choice) == is_drawn_from(choice, options) }
  claim if every picks in options { picks.all_distinct(pick => pick) } {
    result.all_distinct(choice => choice)
  }

  claim result.size == choice_count(options)

  var choices: List<List<Size>> = [[]]
  for picks in options { choices = extended(choices, picks) }
  choices
}

pub spec fn is_drawn_from(choice: [Size], options: [List<Size>]) -> Bool {
  choice.size == options.size and every i in 0..options.size { options[i].has(choice[i]) }
}

pub spec fn choice_count(options: [List<Size>]) -> Int {
  claim result >= 0
  claim (result == 0) == any picks in options { picks.is_empty() }

  last = options.last() else return 1
  choice_count(options[..options.size - 1]) * last.size
}

fn extended(choices: [List<Size>], picks: [Size]) -> List<List<Size>> {
  claim every choice: List<Size> {
    result.has(choice)
      == (choice.size > 0
        and choices.has(choice[..choice.size - 1])
        and picks.has(choice[choice.size - 1]))
  }

  claim if choices.all_distinct(choice => choice) and picks.all_distinct(pick => pick) {
    result.all_distinct(choice => choice)
  }

  claim result.size == choices.size * picks.size

  choices.flat_map(start => picks.map(pick => start + [pick]))
}

expect all_choices([[0, 2], [1], [0, 1]]) == [[0, 1, 0], [0, 1, 1], [2, 1, 0], [2, 1, 1]]
expect all_choices([[0, 1], []]) == []
