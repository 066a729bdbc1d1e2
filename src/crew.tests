import calls { Edit }
import server/scenarios
import ./account { joined, signed_in }
import ./hires
import ./main { play }
import ./samples { Street, code_of, let_in, overview, street }

with scenarios

test "a link lets a neighbour in once, however often they use it" {
  play(() => {
    Street { id, ann, bo, .. } = street()
    expect bo.send(Server.crew.join(code_of(ann, id), "Elsewhere")) == id
    expect overview(bo, id).builders.map(it => "{it.name} {it.site}")
      == ["Ann ", "Bo Lot 2", "Cy Lot 3"]
    expect overview(bo, id).invite_code is none
  })
}

test "neither a stranger nor an admin can open a hire, or join by its id" {
  play(() => {
    id = street().id
    for outsider in [joined("Mal"), signed_in("admin")] {
      expect outsider.send(Server.hires.one(id)) fails e and e.kind is :not_found
      expect outsider.send(Server.crew.join(id, "")) fails e and e.kind is :not_found
      expect outsider.send(Server.crew.set_site(id, Edit.of("", "Lot 9"))) fails e
        and e.kind is :not_found
    }
  })
}

test "only the organiser can replace the link, and the old one then stops working" {
  play(() => {
    Street { id, ann, bo, .. } = street()
    (old_code, di) = (code_of(ann, id), joined("Di"))
    expect bo.send(Server.crew.replace_link(id)) fails e
      and e.message == "Only the organiser can do that."
    expect di.send(Server.crew.invitation(old_code)).organiser == "Ann"
    ann.send(Server.crew.replace_link(id))
    expect di.send(Server.crew.invitation(old_code)) fails e
      and e.message.contains("no longer works")
    expect di.send(Server.crew.join(old_code, "")) fails e and e.kind is :not_found
    expect di.send(Server.crew.join(code_of(ann, id), "")) == id
  })
}

test "a hire takes thirty builders, and no more" {
  set_time_limit(2m)
  play(() => {
    Street { id, ann, .. } = street()
    for number in 4..=30 { _ = let_in(ann, id, "builder{number}") }
    expect joined("Late").send(Server.crew.join(code_of(ann, id), "")) fails e
      and e.message.contains("This hire is full")
  })
}
