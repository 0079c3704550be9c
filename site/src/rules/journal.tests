test "a worse arch doesn't replace a better one" {
  (first, second) =
    (Puzzle { commission: :gate, number: 1 }, Puzzle { commission: :gate, number: 2 })
  var journal = Journal {}
  journal.build(Monument { puzzle: first, stars: 2 })
  journal.build(Monument { puzzle: second, stars: 1 })
  expect journal.monuments == [Monument { puzzle: first, stars: 2 }]
  journal.build(Monument { puzzle: second, stars: 3 })
  expect journal.monuments == [Monument { puzzle: second, stars: 3 }]
}

test "a full journal forgets the attempt that's been left alone longest" {
  var journal = Journal {}
  for number in 1..=100 {
    journal.amend(Puzzle { commission: :gate, number }, it => it.sketch.hang(3, 4))
  }

  journal.amend(Puzzle { commission: :gate, number: 1 }, it => it.moves.push(:lift(3)))
  journal.amend(Puzzle { commission: :citadel, number: 1 }, it => it.moves.push(:ask_for_hint))
  expect journal.attempts.size == 100 and journal.attempts[0].puzzle.number == 3
  expect journal.latest_for(:gate)?.number == 1
}

test "of the chains that were only opened, each commission keeps its latest" {
  var journal = Journal {}
  for number in 1..=3 {
    for commission in Commission.all { journal.make_latest(Puzzle { commission, number }) }
  }

  expect journal.attempts.map(attempt => attempt.puzzle)
    == Commission.all.map(commission => Puzzle { commission, number: 3 })
}

fn gate(number: Int) -> Puzzle { Puzzle { commission: :gate, number } }

test "a seal beats a later win without one, and gives way to a later win with one" {
  var journal = Journal {}
  for (number, has_seal, kept) in [
    (1, false, 1), (2, false, 2), (3, true, 3), (4, false, 3), (5, true, 5),
  ] {
    journal.build(Monument { puzzle: gate(number), stars: 3, has_seal })
    expect journal.monuments.map(monument => monument.puzzle) == [gate(kept)]
  }
}

test "in whatever order sealed games are opened, the gallery ends with the one that was won last" {
  var journal = Journal {}
  for number in 1..=3 { journal.build(Monument { puzzle: gate(number), stars: 3 }) }
  for number in [each(1..=3), each(1..=3), 3, each(1..=3)] {
    journal.add_late_seal(gate(number), 3)
    expect journal.monument_for(:gate)?.has_seal == true
  }

  expect journal.monuments == [Monument { puzzle: gate(3), stars: 3, has_seal: true }]
}

test "a late seal fills an empty place, and doesn't take that of a seal whose win may be later" {
  var journal = Journal {}
  if each(false, true) { journal.build(Monument { puzzle: gate(3), stars: 3 }) }
  (first, second) = each((1, 2), (2, 1))
  for number in [first, second] {
    journal.add_late_seal(gate(number), 3)
    expect journal.monuments.map(shown => (shown.puzzle, shown.has_seal)) == [(gate(first), true)]
  }
}
