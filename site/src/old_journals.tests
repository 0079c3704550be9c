// Journals as earlier versions of the page wrote them, for the page tests to share.

// Its wrong answer is 12 cm out at each of 7, 8 and 9, and earned the reading at 7.
pub const first_version_journal = `{"attempts":[{"puzzle":{"commission":"footbridge","number":1},`
  + `"moves":[{"lift":1},"ask_for_hint",{"name":[0,0,0,0,0,0,0,4,0,6,0,0,0,0,0,0,0]}],`
  + `"sketch":{"lines":[{"left":{"position":0,"height":40},"right":{"position":1,"height":35}}],`
  + `"guesses":[{"position":7,"weight":4},{"position":9,"weight":6}]}}],`
  + `"monuments":[{"puzzle":{"commission":"gate","number":4},"stars":2}]}`

// Footbridge 1, won after reading 1, 15 and 8, as it was saved before there were seals.
pub const journal_before_seals = `{"attempts":[{"puzzle":{"commission":"footbridge","number":1},`
  + `"moves":[{"lift":1},{"lift":15},{"lift":8},{"name":[0,0,0,0,4,0,0,0,0,0,0,6,0,0,0,0,0]}],`
  + `"sketch":{"lines":[],"guesses":[{"position":4,"weight":4},{"position":11,"weight":6}]}}],`
  + `"monuments":[{"puzzle":{"commission":"footbridge","number":1},"stars":3}]}`

// The answer, 8 kg at 7, fits the reading at 6, but its slopes aren't whole.
pub const journal_with_impossible_answer =
  `{"attempts":[{"puzzle":{"commission":"gate","number":4},`
    + `"moves":[{"lift":6},{"name":[0,0,0,0,0,0,0,8,0,0,0,0,0]}],`
    + `"sketch":{"lines":[],"guesses":[{"position":7,"weight":8}]}}],"monuments":[]}`
