import test_tabs { css, open_tab }
import server/scenarios { TestClient, wait }
import ../share/details { Details }
import ./hires
import ./main { play }
import ./samples {
  Street, agree_now, agree_to_proposal, ann_then_bo, bo_then_ann, bo_then_cy, book_now, claim_days,
  digger, no_days_yet, overview, propose, wait_until,
}

with scenarios, test_tabs

fn standing_of(builder: TestClient) -> Standing { builder.send(Server.home.list())[0].standing }

test "each card has the builder's own days, share and saving, newest hire first" {
  play(() => {
    bo = ann_then_bo(:claimed).bo
    _ = bo.send(Server.hires.start(Details { ..digger(), machine: "Bobcat" }))
    tab = bo.open_tab("/")
    expect tab.texts(css(".hire-card h2")) == ["Bobcat", "1.7 t digger"]
    expect tab.texts(css(".hire-card .badge")) == ["Pick your days", "Needs your agreement"]
    expect tab.texts(css(".hire-card dd")) == ["0", "$0", "$0", "2", "$530.77", "$369.23"]
    expect tab.has_text(css(".hire-cards"), "Organised by Ann · 3 builders")
  })
}

test "a hire's standing follows it from agreement to its last day" {
  play(() => {
    Street { id, ann, bo, .. } = ann_then_bo(:claimed)
    agree_now(bo, id)
    expect standing_of(bo) is :waiting and standing_of(ann) is :must_agree
    agree_now(ann, id)
    expect standing_of(ann) is :ready_to_book
    book_now(ann, id)
    wait(13 * 24h)
    expect standing_of(ann) is :booked
    wait(24h)
    expect standing_of(ann) is :finished
  })
}

test "a card says when a proposal is waiting on you, even after the last day, until it lapses" {
  play(() => {
    Street { id, ann, bo, cy } = bo_then_ann(:booked)
    everyone = [copy ann, copy bo, cy]
    wait_until(14)
    propose(ann, id, [15])
    expect everyone.map(standing_of) == [:must_agree_to_change, :must_agree_to_change, :finished]
    tab = bo.open_tab("/")
    expect tab.texts(css(".hire-card :is(.badge, dd)"))
      == ["A change needs your agreement", "2", "$479.17", "$270.83"]
    tab.close()
    agree_to_proposal(ann, id)
    expect everyone.map(standing_of) == [:finished, :must_agree_to_change, :finished]
    agree_to_proposal(bo, id)
    expect everyone.map(standing_of) == [:ready_to_confirm, :finished, :finished]
    wait_until(16)
    expect standing_of(ann) is :finished
  })
}

test "a proposal that can't be agreed waits on nobody" {
  play(() => {
    Street { id, bo, cy, .. } = bo_then_cy(:booked)
    wait_until(11)
    propose(cy, id, giving_up: [12])
    expect standing_of(bo) is :booked and standing_of(cy) is :booked
  })
}

test "the welcome's example is what the app would charge" {
  play(() => {
    Street { id, ann, bo, .. } = no_days_yet()
    claim_days(ann, id, [8, 9, 10])
    claim_days(bo, id, [12, 13, 14])
    expect overview(ann, id).quote.shares
      .all(share => share.alone == 105_000 and share.pays == 57_500)
    expect open_tab("/")
      .has_text(css(".example"), "$1,050 each. Sharing one $1,000 week, they pay $575 each.")
  })
}
