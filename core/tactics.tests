const tuning = Tuning { endgame_work: 3, scan_ratio: 2 }

test "a scan has to be far quicker than what's queued, and than the work since the last one" {
  var tactics = Tactics.for_level_after(5, tuning)
  expect tactics.is_scan_due(10, 20) and not tactics.is_scan_due(10, 19)

  tactics.note_round(100)
  tactics.note_scan(0)
  tactics.note_round(19)
  expect not tactics.is_scan_due(10, 20)
  tactics.note_round(1)
  expect tactics.is_scan_due(10, 20)
}

test "the endgame waits for slow rounds on the first level, and where links were spent" {
  (level, spent_count) = each((0, 0), (5, 1))
  var tactics = Tactics.for_level_after(u32(level), tuning)
  tactics.note_scan(spent_count)
  tactics.note_round(30)
  expect not tactics.is_endgame_due(10)
  tactics.note_round(1)
  expect tactics.is_endgame_due(10)
}

test "on any other level it's due at once" {
  var tactics = Tactics.for_level_after(5, tuning)
  tactics.note_scan(0)
  expect tactics.is_endgame_due(10)
}
