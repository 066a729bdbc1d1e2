// What a builder has yet to be mailed about a hire, as it's saved.
import json { Json }

// What a hire needs next. Only one of these is true at a time, so they're one kind of news.
pub type Occasion = agree_again | ready_to_book | booked
pub Occasion is Json

// What stays true, whatever happens next. An undone refund is negative.
pub type Fact = undone(cents: Int) | removed | deleted

// Where a proposal has got to, which is all one kind of news. The id or the reader's share is there
// to tell whether it's still true.
pub type Turn =
  | made(proposal_id: Text)
  | changed(proposal_id: Text)
  | all_agreed(proposal_id: Text)
  | withdrawn(share: Int)
  | turned_down(share: Int)
  | confirmed(share: Int)
  | called_off  // It was confirmed with no days.

// How the hire was known while the reader was still in it.
pub data Label { machine: Text, organiser_id: Text }

// The words are written as it's sent, since the hire may have moved on by then.
pub type News =
  | next_step(Occasion)
  | reopened
  | new_machine
  | new_supplier
  | new_pay_to
  | new_site(builder_id: Text)  // Each builder's is a kind of its own.
  | lasting(Fact, Label)
  | proposal(Turn)
  | reopened_over_proposal

pub fn are_same_kind(one: News, other: News) -> Bool {
  match (one, other) {
    (:next_step(_), :next_step(_)) => true
    (:proposal(_), :proposal(_)) => true
    (:reopened | :reopened_over_proposal, :reopened | :reopened_over_proposal) => true
    (:lasting(:undone(_), _), :lasting(:undone(_), _)) => true
    (:lasting(fact, _), :lasting(other_fact, _)) => fact == other_fact
    else => one == other
  }
}

// The id tells news that has been sent from the same news that came again meanwhile.
pub data Item { id: Text, news: News }

// One builder's news about one hire, oldest first.
pub data Mailbox { items: List<Item> = [] }

pub fn Mailbox.add(edit self, item: Item) {
  claim @items.has(item)
  claim every earlier in old @items {
    are_same_kind(earlier.news, item.news) or @items.has(earlier)
  }

  claim every kept in @items {
    kept == item or ((old @items).has(kept) and not are_same_kind(kept.news, item.news))
  }

  // Whatever the kinds are, a removal or a deletion is still there, and so is an undone record
  // unless this is a later one.
  claim every earlier in old @items {
    if earlier.news is :lasting(fact, _)
        and not (fact is :undone(_) and item.news is :lasting(:undone(_), _)) {
      @items.any(kept => kept.news is :lasting(same, _) and same == fact)
    }
  }

  @items.retain(earlier => not are_same_kind(earlier.news, item.news))
  @items.push(item)
}

pub fn Mailbox.forget(edit self, sent_ids: [Text]) {
  claim every item in old @items { @items.has(item) == not sent_ids.has(item.id) }

  @items.retain(item => not sent_ids.has(item.id))
}
