// The example in README.md, step by step. Keep the two alike.
import test_tabs { css, open_tab }
import server/scenarios { becomes_true }
import ./account { join_by_form }
import ./main { play }

with scenarios, test_tabs

test "two builders make accounts, share a week and book it" {
  play(() => {
    ann = open_tab("/")
    join_by_form(ann, "Ann")
    ann.click("Start a hire")
    ann.type("Machine", "1.7 t digger")
    ann.type("Daily rate", "300")
    ann.type("Weekly rate", "1000")
    ann.type("Delivery fee", "150")
    ann.type("First day", "2027-03-08")
    ann.type("Last day", "2027-03-14")
    ann.click("Start the hire")
    for day in 10..=12 { ann.click(css(".day-number", text: "{day}")) }
    ann.click("Save and agree to $1,050")
    ann.click("Copy link")

    link = ann.copied() else panic("the link was copied")
    code = link.cut_text("/join/").1 else panic("that's an invitation link")
    bo = open_tab("/join/{code}", browser: "private")
    join_by_form(bo, "Bo")
    bo.click("Join this hire")
    for day in 8..=9 { bo.click(css(".day-number", text: "{day}")) }
    bo.click("Save and agree to $479.17")

    expect becomes_true(5s, () => ann.is_visible("Agree to $670.83"))
    for button in ["Agree to $670.83", "Mark as booked", "It's booked"] { ann.click(button) }
    expect becomes_true(5s, () => bo.is_visible("You owe Ann $479.17."))
    for tab in [ann, bo] {
      expect tab.texts(css(".shares td")) == [
        "Ann", "3", "$1,050", "$670.83", "$379.17",
        "Bo", "2", "$750", "$479.17", "$270.83",
      ]
    }
  })
}
