test "a mark is the best score, and the earliest run on a tie" {
  scores = [(3, 90), (7, 4120), (8, 4120), (9, 0)].map(((run, balanced)) => Score { run, balanced })
  expect mark("ann", scores) == Mark { student: "ann", used: 4, best: 4120, run: 7 }
  expect mark("ann", scores[3..]) == Mark { student: "ann", used: 1, best: 0, run: 9 }
  expect mark("ann", []) == Mark { student: "ann", used: 0, best: 0, run: 0 }
}
