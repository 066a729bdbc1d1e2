// These read the figures back from the page, and compare them with sums that were done by hand.
import calls { Edit }
import test_tabs { css, role }
import server/scenarios
import ../share/details { Details, Period }
import ../share/rates { Rates }
import ./account { joined }
import ./crew
import ./days
import ./hires
import ./main { play }
import ./samples {
  Street, ann_then_bo, bo_then_ann, claim_days, digger, let_in, march, no_days_yet, propose,
}

with scenarios, test_tabs

test "with no days, the page says that there's nothing to pay" {
  play(() => {
    Street { id, bo, .. } = no_days_yet()
    tab = bo.open_tab("/hires/{id}")
    expect tab.texts(css(".your-share p")) == ["$0", "You have no days, so you pay nothing."]
    expect tab.is_visible("There's nothing to hire until someone claims a day.")
    expect tab.is_visible("Nobody has claimed a day yet.")
    tab.click("Run sheet")
    expect tab.has_text(css(".empty"), "Once days are claimed")
  })
}

test "the page shows each booking, each share and the saving" {
  play(() => {
    Street { id, bo, cy, .. } = ann_then_bo(:claimed)
    claim_days(cy, id, [15, 29])
    tab = bo.open_tab("/hires/{id}")

    // The 8th to the 15th is $1,000 + $300 + $150, and the 29th is $300 + $150. Alone they'd pay
    // $1,050, $900 and $900, which is $2,850, so each pays two thirds of that.
    expect tab.texts(css(".bill small"))
      == ["1 week + 1 day + delivery, with 2 idle days", "1 day + delivery"]
    expect tab.texts(css(".bill .number")) == ["$1,450", "$450", "$1,900"]
    expect tab.has_text(css(".bill"), "Mon 8 Mar to Mon 15 Mar")
    expect tab.texts(css(".shares td")) == [
      "Ann", "3", "$1,050", "$700", "$350",
      "Bo", "2", "$900", "$600", "$300",
      "Cy", "2", "$900", "$600", "$300",
    ]
    expect tab.has_text(
      css(".shares"),
      "would cost $2,850, and this one costs $1,900. The $950 saved",
    )
    expect tab.texts(css(".your-share p"))
      == ["$600", "For 2 days. Alone you'd pay $900, so you save $300."]
    expect tab.texts(css(".day.arriving .day-number")) == ["8", "29"]
  })
}

test "the shares start in order of name, and a heading sorts them, in a proposal too" {
  play(() => {
    Street { id, bo, cy, .. } = bo_then_ann(:booked, today: 2)
    propose(cy, id, [13])
    tab = bo.open_tab("/hires/{id}")
    (names, shares) = (css(".shares .builder-name"), css(".shares td b"))
    expect tab.texts(names) == ["Ann", "Bo"]
    tab.click(css(".shares th button", text: "Share"))
    expect tab.texts(names) == ["Bo", "Ann"] and tab.texts(shares) == ["$479.17", "$670.83"]

    tab.click(role(:tab, "Proposal"))
    expect tab.texts(names) == ["Ann", "Bo", "Cy"]
    tab.click(css(".shares th button", text: "Proposed"))
    expect tab.texts(names) == ["Cy", "Bo", "Ann"]
    expect tab.texts(shares) == ["$230", "$383.33", "$536.67"]
  })
}

test "the run sheet gives each turn, explains each gap, and words the order" {
  play(() => {
    Street { id, ann, cy, .. } = ann_then_bo(:claimed)
    claim_days(cy, id, [15, 29])
    tab = ann.open_tab("/hires/{id}")
    tab.click("Run sheet")
    expect tab.texts(css(".when")) == [
      "Mon 8 Mar to Wed 10 Mar",
      "Thu 11 Mar",
      "Fri 12 Mar",
      "Sat 13 Mar",
      "Sun 14 Mar",
      "Mon 15 Mar",
      "Tue 16 Mar to Sun 28 Mar",
      "Mon 29 Mar",
    ]
    expect tab.texts(css(".what > span")) == [
      "Ann (you)",
      "Kept idle for 1 day",
      "Bo",
      "Kept idle for 1 day",
      "Bo",
      "Cy",
      "Back at the yard for 13 days",
      "Cy",
    ]

    // The first booking is $1,450. Split at the 11th it would be $1,050 + $1,150, and at the 13th,
    // $1,150 + $750. One booking to the 29th would be $3,450, against $1,900.
    expect tab.texts(css(".gap small")) == [
      "Sending it back would cost $750 more.",
      "Sending it back would cost $450 more.",
      "Keeping it would cost $1,550 more.",
    ]
    expect tab.texts(css(".trucks .badge")) == ["Delivery", "Pick-up", "Delivery", "Pick-up"]

    tab.click("Copy order")
    expect tab.copied() == """
      1.7 t digger

      Deliver on Mon 8 Mar to Ann.
      Collect after Mon 15 Mar from Cy at Lot 3.
      1 week + 1 day + delivery: $1,450

      Deliver on Mon 29 Mar to Cy at Lot 3.
      Collect after Mon 29 Mar from Cy at Lot 3.
      1 day + delivery: $450

      Total: $1,900
      """
  })
}

const gap_alone = "Each figure is for that gap alone, with the rest of the plan left as it is."

// Sending it back at both gaps would make three bookings of $450, which is only $200 more.
test "the run sheet says that each gap is priced alone, until there's only one" {
  play(() => {
    Street { id, ann, .. } = no_days_yet()
    claim_days(ann, id, [8, 11, 14])
    tab = ann.open_tab("/hires/{id}?tab=run_sheet")
    expect tab.has_text(css(".order"), "Total: $1,150") and tab.is_visible(gap_alone)
    expect tab.texts(css(".gap small"))
      == ["Sending it back would cost $450 more.", "Sending it back would cost $450 more."]

    ann.send(Server.days.change(id, [], [march(14)]))
    tab.reload()
    expect tab.count(css(".gap")) == 1 and not tab.is_visible(gap_alone)
  })
}

type Day = Int where 2 <= it <= 31

test "the run sheet says that each gap is priced alone whenever it has several, kept or not" (
  claims: List<(Day, Bool)>,
) {
  play(() => {
    Street { id, ann, bo, .. } = no_days_yet()
    is_bos = Map.of_pairs(claims)
    claim_days(ann, id, is_bos.keys().filter(day => not is_bos[day]).map(day => Int(day)))
    claim_days(bo, id, is_bos.keys().filter(day => is_bos[day]).map(day => Int(day)))
    run_count = is_bos.keys().count(day => not claims.any(it => it.0 == day - 1))
    tab = ann.open_tab("/hires/{id}?tab=run_sheet")
    expect tab.count(css(".gap small")) == max(run_count - 1, 0)
    expect tab.is_visible(gap_alone) == (run_count > 2)
  })
}

test "the run sheet says when keeping the machine costs the same, and orders to the latest site" {
  play(() => {
    Street { id, ann, bo, cy } = no_days_yet()
    rates = Rates { daily: 200, weekly: 1_500, delivery: 200 }
    _ = ann.send(Server.hires.update(id, Edit.of(digger(), Details { ..digger(), rates })))
    claim_days(bo, id, [8, 13])
    claim_days(cy, id, [10])
    _ = bo.send(Server.crew.set_site(id, Edit.of("Lot 2", "14 Wattle Rise")))
    tab = ann.open_tab("/hires/{id}?tab=run_sheet")

    // An idle day costs as much as a delivery, so one is a tie, and two cost $200 more.
    expect tab.texts(css(".when"))
      == ["Mon 8 Mar", "Tue 9 Mar", "Wed 10 Mar", "Thu 11 Mar to Fri 12 Mar", "Sat 13 Mar"]
    expect tab.texts(css(".what > span"))
      == ["Bo", "Kept idle for 1 day", "Cy", "Back at the yard for 2 days", "Bo"]
    expect tab.texts(css(".gap small"))
      == ["Sending it back would cost the same.", "Keeping it would cost $200 more."]
    tab.click("Copy order")
    expect tab.copied() == """
      1.7 t digger

      Deliver on Mon 8 Mar to Bo at 14 Wattle Rise.
      Collect after Wed 10 Mar from Cy at Lot 3.
      3 days + delivery: $800

      Deliver on Sat 13 Mar to Bo at 14 Wattle Rise.
      Collect after Sat 13 Mar from Bo at 14 Wattle Rise.
      1 day + delivery: $400

      Total: $1,200
      """
  })
}

test "the run sheet has the machine collected after the last claimed day, though a week is paid for" {
  play(() => {
    Street { id, ann, bo, cy } = no_days_yet()
    rates = Rates { daily: 310.50, weekly: 999.95, delivery: 120.25 }
    _ = ann.send(Server.hires.update(id, Edit.of(digger(), Details { ..digger(), rates })))
    claim_days(cy, id, [2, 3, 4, 5])
    claim_days(bo, id, [20, 21, 22, 23, 28, 29, 30, 31])
    tab = ann.open_tab("/hires/{id}?tab=run_sheet")
    expect tab.texts(css(".when")) == [
      "Tue 2 Mar to Fri 5 Mar",
      "Sat 6 Mar to Fri 19 Mar",
      "Sat 20 Mar to Tue 23 Mar",
      "Wed 24 Mar to Sat 27 Mar",
      "Sun 28 Mar to Wed 31 Mar",
    ]

    // One booking for all 30 days would be 4 weeks, 2 days and a delivery, which is $4,741.05,
    // against $3,240.35. Bo's two weeks would each need a delivery.
    expect tab.texts(css(".gap small"))
      == ["Keeping it would cost $1,500.70 more.", "Sending it back would cost $120.25 more."]
    tab.click("Copy order")
    expect tab.copied() == """
      1.7 t digger

      Deliver on Tue 2 Mar to Cy at Lot 3.
      Collect after Fri 5 Mar from Cy at Lot 3.
      1 week + delivery: $1,120.20

      Deliver on Sat 20 Mar to Bo at Lot 2.
      Collect after Wed 31 Mar from Bo at Lot 2.
      2 weeks + delivery: $2,120.15

      Total: $3,240.35
      """
  })
}

test "a tap reprices the shares, the plan and the saving before it's saved" {
  play(() => {
    Street { id, bo, .. } = no_days_yet()
    claim_days(bo, id, [8])
    tab = bo.open_tab("/hires/{id}")
    tab.click("Tue 9 Mar: Free")
    expect tab.texts(css(".shares td")) == ["Bo", "2", "$750", "$750", "$0"]
    expect tab.texts(css(".bill .number")) == ["$750", "$750"]
    expect tab.texts(css(".your-share :is(h2, .amount)")) == ["Your share would be", "$750"]
    expect tab.has_text(css(".your-share"), "For 2 days. That's the same as alone.")
  })
}

test "the run sheet marks today's turn" {
  play(() => {
    Street { id, ann, bo, .. } = no_days_yet()
    claim_days(bo, id, [1])
    claim_days(ann, id, [2])
    tab = ann.open_tab("/hires/{id}?tab=run_sheet")
    expect tab.texts(css(".legs li:has(.when .badge) .builder-name")) == ["Bo"]
  })
}

test "each tab fits a phone, even with a long name in it" {
  set_time_limit(2m)
  play(() => {
    Street { id, ann, .. } = ann_then_bo(:claimed)
    claim_days(let_in(ann, id, "Christopher-Papadopoulos", "27 Ironbark Road, Mudgee"), id, [
      15, 29,
    ])
    tab = ann.open_tab("/hires/{id}")
    tab.resize(375, 800)
    last_share = tab.bounding_box(css(".shares tr:last-child td b"))
    expect last_share.x + last_share.width < 360.0
    for label in ["Run sheet", "Payments", "Builders", "Messages", "Days"] {
      tab.click(label)
      expect not tab.overflows_horizontally(css("html"))
    }
  })
}

test "the page prices a tap in a whole year at the highest rates" {
  set_time_limit(2m)
  play(() => {
    ann = joined("Ann")
    year = march(1).through(march(1).plus_days(365) else never)
    rates = Rates { daily: 20_000, weekly: 20_000, delivery: 20_000 }
    period = Period { first: year[0], last: year[365] }
    id = ann.send(Server.hires.start(Details { ..digger(), rates, period }))
    bo = let_in(ann, id, "Bo")
    ann.send(Server.days.change(id, year[..183], []))
    bo.send(Server.days.change(id, year[183..365], []))

    // Each then has 183 days, so they halve 53 weeks and a delivery.
    tab = bo.open_tab("/hires/{id}")
    tab.click("Tue 29 Feb: Spare")
    expect tab.is_visible("Claiming 1 day. Your share would be $540,000.")
  })
}

test "random clicks and typing never break the page" {
  set_time_limit(2m)
  play(() => {
    Street { id, ann, bo, .. } = ann_then_bo(:claimed)
    tab = (if each(true, false) { ann } else { bo }).open_tab("/hires/{id}")
    tab.run_random_steps(80)
  })
}
