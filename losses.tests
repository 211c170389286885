import ./garages { Garage, quotes_until }

fn with_gap(gap: Stay) -> Quotes {
  quotes_until(6, (entry, exit) => if Stay { entry, exit } == gap { :failed } else { :fee(1) })
}

test "a lost stay bears on itself, on earlier exits, and on the stays that it could be a leg of" {
  (entry, exit, on_later, on_reenter) = each(
    (1, 5, true, true),
    (1, 6, true, false),
    (1, 3, false, true),
    (2, 4, false, true),
    (3, 5, false, true),
    (1, 2, false, false),  // It's shorter than a leg.
    (0, 3, false, false),
    (0, 6, false, false),
    (3, 6, false, false),
  )

  failing = with_gap(Stay { entry, exit })
  whole = quotes_until(6, (_, _) => :fee(1))
  stay = Stay { entry: 1, exit: 5 }
  losses = Losses(failing, whole, 2, () => false)
  expect losses.bear_on(:leave_later, stay) == on_later
  expect losses.bear_on(:reenter, stay) == on_reenter

  // Nothing is lost if the gap is in the other report, or in both.
  for kind in Kind.all {
    expect not Losses(whole, failing, 2, () => false).bear_on(kind, stay)
    expect not Losses(failing, failing, 2, () => false).bear_on(kind, stay)
  }
}
