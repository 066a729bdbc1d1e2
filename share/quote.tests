const usual = Rates { daily: 300, weekly: 1_000, delivery: 150 }

// Each letter is the builder who holds that day, and a dot is a day that nobody does.
fn holders_from(calendar: Str) -> Holders {
  var holders = Holders()
  for i, letter in calendar.bytes {
    if letter != '.' {
      holders[Date.from_day_number(DayNumber(20_000 + i))] = "{Char(letter)}"
    }
  }

  holders
}

// Each share as the builder, their price alone and what they pay.
fn shares_for(calendar: Str) -> List<Text> {
  quote(usual, holders_from(calendar), Past {}).shares
    .map(it => "{it.builder_id} {it.alone} {it.pays}")
}

test "with no days there's nothing to pay" {
  expect quote(usual, Holders(), Past {}) == Quote { plan: [], total: 0, shares: [] }
}

test "a week's saving is split by what each would have paid alone, and not by days" {
  // The week costs $1,150. Alone, three days are $1,050, and two days apart are $450 each.
  expect shares_for("aaa.b.b") == ["a 105000 61923", "b 90000 53077"]
  expect quote(usual, holders_from("aaa.b.b"), Past {}).saving() == 80_000
}

test "someone whose days are far from the rest still shares the saving" {
  expect shares_for("aabb..........c") == ["a 75000 61539", "b 75000 61538", "c 45000 36923"]
}

test "with nothing to save, each pays what they would have alone" {
  expect shares_for("a.........b") == ["a 45000 45000", "b 45000 45000"]
}

test "the order that days were claimed in makes no difference" {
  holders = holders_from("aabbcc")
  expect quote(usual, Map.of_pairs(holders.into_list().reversed()), Past {})
    == quote(usual, holders, Past {})
}

test "a whole year at the highest rates doesn't overflow" {
  dearest = Rates { daily: 20_000, weekly: 20_000, delivery: 20_000 }
  found = quote(dearest, holders_from("abc".repeat(122)), Past {})
  expect found.total == 54 * 2_000_000 and found.shares.sum(it => it.pays) == found.total
}

// The price of `calendar`, proposed when that many days of the `booked` one have passed.
fn requote(booked: Str, days_passed: Int, calendar: Str) -> Quote {
  plan = quote(usual, holders_from(booked), Past {}).plan
  today = Date.from_day_number(DayNumber(20_000 + days_passed))
  quote(usual, holders_from(calendar), Past.of(plan, today))
}

test "until the machine has come, a change is priced like any other hire" {
  expect requote("..aab", each(0..=2), "...a..b") == quote(usual, holders_from("...a..b"), Past {})
}

test "a second delivery is shared by what each would have paid alone, with no past" {
  expect requote("bbaaa", 6, "bbaaa..a").shares.map(it => (it.alone, it.pays))
    == [(115_000, 96_842), (75_000, 63_158)]
}

test "passed idle days are still paid for, which can leave someone worse off" {
  expect requote("bb..c", 2, "bb").total == 75_000 and requote("bb..c", 2, "bb").worse_off() == []
  expect requote("bb..c", 3, "bb").worse_off()
    == [Share { builder_id: "b", alone: 75_000, pays: 105_000 }]
}

test "a year of passed visits at the highest rates doesn't overflow" {
  dearest = Rates { daily: 20_000, weekly: 20_000, delivery: 20_000 }
  holders = holders_from("a.b.c.".repeat(61))
  found = quote(dearest, holders, Past { today: 20_366, on_site: all_days(holders) })
  expect found.plan.size == 183 and found.shares.sum(it => it.pays) == 183 * 4_000_000
}
