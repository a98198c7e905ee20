import ./fixtures { crate_of, one_spare_screen, sell, strip }

fn accounts_at(hourly_rate: Zloty) -> Accounts {
  var crate =
    crate_of(["a,Mini,board", "b,Maxi,battery", "c,Mini,", "d,Maxi,board"], one_spare_screen)
  crate.edit_value(each => each.workshop.hourly_rate = hourly_rate)
  repair = sell([("battery", :donor(0)), ("screen", :spare(0))])
  plan = Plan.checked(crate, [strip([("battery", 1)]), repair, sell([]), :shelve])
  Accounts.of(plan else panic("this plan keeps the rules"))
}

test "profit is sales, less spares and labor" {
  // The donor takes 5 + 3 minutes, and the repair 5 + (3 + 4) + (1 + 2) + 10.
  expect accounts_at(60) == Accounts { sales: 400, spares: 40.50, minutes: 33, labor: 33 }
  expect accounts_at(60).profit() == 326.50
}

test "labor is rounded once, and half a grosz goes up" {
  expect accounts_at(0.30).labor == 0.17
  expect accounts_at(0.01).labor == 0.01  // Rounding each phone's would give nothing.
}
