test "a worse arch doesn't replace a better one" {
  (first, second) =
    (Puzzle { commission: :gate, number: 1 }, Puzzle { commission: :gate, number: 2 })
  var journal = Journal {}
  journal.build(Monument { puzzle: first, stars: 2 })
  journal.build(Monument { puzzle: second, stars: 1 })
  expect journal.monuments == [Monument { puzzle: first, stars: 2 }]
  journal.build(Monument { puzzle: second, stars: 3 })
  expect journal.monuments == [Monument { puzzle: second, stars: 3 }]
}

test "a full journal forgets the attempt that's been left alone longest" {
  var journal = Journal {}
  for number in 1..=100 {
    journal.amend(Puzzle { commission: :gate, number }, it => it.sketch.hang(3, 4))
  }

  journal.amend(Puzzle { commission: :gate, number: 1 }, it => it.moves.push(:lift(3)))
  journal.amend(Puzzle { commission: :citadel, number: 1 }, it => it.moves.push(:ask_for_hint))
  expect journal.attempts.size == 100 and journal.attempts[0].puzzle.number == 3
  expect journal.latest_for(:gate)?.number == 1
}

test "of the chains that were only opened, each commission keeps its latest" {
  var journal = Journal {}
  for number in 1..=3 {
    for commission in Commission.all {
      journal.amend(Puzzle { commission, number }, _ => {})
    }
  }

  expect journal.attempts.map(attempt => attempt.puzzle)
    == Commission.all.map(commission => Puzzle { commission, number: 3 })
}
