import ./samples { express, small_day, stopping }

test "a trip that nobody needs is dropped, and one that somebody needs is kept" {
  var draft = Draft(small_day())
  expect draft.try_change([Duty { bus: 0, trips: [express(485), express(600)] }], :better)
  drop_spare_trips(edit draft)
  expect draft.duties[0] == [express(485)]
}

test "a late trip is moved earlier to meet its train, and no further" {
  var draft = Draft(small_day())
  expect draft.try_change([Duty { bus: 0, trips: [stopping(493)] }], :better)
  shorten_waits(edit draft)
  expect draft.duties[0] == [stopping(485)]
}
