// What a builder has yet to be mailed about a hire, as it's saved.
import json { Json }

// What a hire needs next. Only one of these is true at a time, so they're one kind of news.
pub type Occasion = agree_again | ready_to_book | booked
pub Occasion is Json

// The words are written as it's sent, since the hire may have moved on by then.
pub type News = next_step(Occasion) | reopened | new_machine | new_supplier | new_pay_to

table are_same_kind(one: News, other: News) -> Bool {
  :next_step(_) | :next_step(_) => true
  _             | _             => one == other
}

// The id tells news that has been sent from the same news that came again meanwhile.
pub data Item { id: Text, news: News }

// One builder's news about one hire, oldest first.
pub data Mailbox { items: List<Item> = [] }

pub fn Mailbox.add(edit self, item: Item) {
  claim @items.has(item)
  claim every earlier in old @items {
    are_same_kind(earlier.news, item.news) or @items.has(earlier)
  }

  claim every kept in @items {
    kept == item or ((old @items).has(kept) and not are_same_kind(kept.news, item.news))
  }

  @items.retain(earlier => not are_same_kind(earlier.news, item.news))
  @items.push(item)
}

pub fn Mailbox.forget(edit self, sent_ids: [Text]) {
  claim every item in old @items { @items.has(item) == not sent_ids.has(item.id) }

  @items.retain(item => not sent_ids.has(item.id))
}
