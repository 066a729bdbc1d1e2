# Notes

## Rules that must always hold
The price
- The plan covers every claimed day, and no other way of hiring at those rates costs less. After a confirmed change, that's of the ways that keep to where the machine was on each passed day.
- The machine's stays are in order and apart, and each starts on a claimed day.
- The shares add up to the plan's cost, to the cent. Each is in proportion to what that builder would have paid alone, to within a cent.
- Nobody pays more than they would have alone, and someone with no days pays nothing. A proposal in which anyone would pay more can't be agreed or confirmed.

The days, in a hire or its proposal
- Only one builder holds a day.
- Nobody claims a day for someone else, or takes theirs. A builder only loses a day by giving it up, by leaving, or by being removed by the organiser, though proposed days also go if the proposal ends unconfirmed.
- Nobody claims a day that has passed, and the hire's dates include every claimed or proposed day.
- No confirmed change alters who held a passed day, or whether the machine was on site.

Tapped days
- The days that a builder has tapped on a calendar are saved all together or not at all, only when they ask, and never to the other calendar.
- While it's too late for any of them, no button saves the rest. The page names each late day, and offers to drop just that tap if there are others to keep. A late tap only holds up saving on its own calendar.
- What the page says is saved, unsaved or discarded really is. A tap that has been saved, from this page or another, never counts as unsaved again.
- While a save may still go through, the page says that it's still saving, and its days can't be discarded or tapped again. If it's refused, the taps stay, and can then be discarded.
- On either calendar, a tap within 0.7 seconds of tapping a day never saves, agrees or discards. The buttons work again within a second.

Agreement
- Any change to the days or the rates clears everyone's agreement, since people agreed to a price. Any change to a proposal clears all agreement to it, and a confirmed one is agreed by its holders.
- A builder who changes their own days, in a hire or its proposal, can agree to the new price in the same tap. The page offers that just when they would be asked to agree after saving. It saves both the days and the agreement or neither, with the same result, history and mail as saving and then agreeing.
- Nobody agrees for someone else, or to a price that they weren't shown.
- A hire is only booked once it has a claimed day, and everyone who has one has agreed. Its rates then stay as they are.
- A booked hire's days and shares change only when everyone who holds a day, before or after, has agreed to the price that they were shown, even $0.
- Only a booked hire has a proposal, and it has at most one. One that has lapsed never comes back.
- From the start of a booked hire's first claimed day, it isn't reopened. From then on, or while it has a proposal, it isn't moved to a state where it's still yesterday. Only a confirmed change can end the booking, by leaving no days, or put off its first day so that it can be reopened again.

The money
- What each builder is shown as due is their share. With the organiser's own share, it all comes to the total.
- A payment or a refund is for exactly what's owed, and a payment is only recorded while the hire is booked.
- Nobody leaves or is removed while the records say that the organiser has their money, or while they hold days in a booked hire. A hire isn't deleted while it's booked, or the organiser has anyone's money.

The mail
- News of a removal, a deletion or an undone record is never lost behind news of another kind.
- No mail tells someone what happened in a hire after they were out of it. Someone who rejoins is in it again.
- Nobody is mailed about what they did themselves.
- No mail carries the details for paying or the invitation link.

The history
- A hire's messages and history can't be edited, and go only when the hire is deleted.
- Only the organiser's messages carry the organiser's mark. Every other message, however old, is marked as a builder's or as from someone who is no longer in the hire, whichever is true now.
- A change to the machine, the supplier or a booked day's site is in the history, with the old and the new.

Who may do what
- **A visitor** can create an account and sign in.
- **Anyone who's signed in** can start a hire, and is then its organiser for good. With a hire's invitation link, they see its machine, dates, rates and organiser, and can join, even once it's booked. They see nothing else of a hire that they're not in.
- **A builder,** who is anyone in a hire, sees all of it but the link, including what was written before they joined. They claim and give up their own days, in a proposal if it's booked. They set their own site, agree to the price or take that back, post messages, and can leave. If they hold a day in the booking or the proposal, they agree to the proposal or turn it down.
- **The organiser** is a builder too, but can't leave. Only they change the details and rates, replace the link, remove a builder, mark the hire as booked, confirm a proposal, reopen it, record payments and delete it. They can turn a proposal down even if they hold no day.
- **Staff and admins** look after accounts. That gives them no way into a hire.

## Other rules that a user would notice
The price
- Amounts are Australian dollars, entered with GST. A rate or a fee is at most $20,000.
- A week is any seven days in a row, and weekends are charged like other days.
- There's one fee, charged each time that the machine comes out, so the organiser enters it for the round trip. Moving it between neighbours is free.
- What someone would have paid alone is the cheapest plan for just their days, passed or not, at the same rates and with their own deliveries. It takes no account of where the machine was.
- If keeping the machine costs the same as sending it back, the plan keeps it.
- The odd cents go to the shares that rounding down cut the most.
- The run sheet prices each gap's other choice with the rest of the plan left as it is. Changing several gaps together may cost less than that, so where there are several, the page says that each figure is for that gap alone.

A hire
- A hire's dates span at most 366 days, and can't be set wholly in the past. It has at most 30 builders.
- "Today" is the date in the hire's state or territory.
- In any 24 hours, someone adds at most 500 entries to the histories of their hires. Messages count, and so does starting a hire. A deleted hire's entries don't.
- Tapped days are only on that page until they're saved, so it asks before it's left or reloaded. Other days can be tapped during a save, and wait for the next one. Leaving the page doesn't stop a save, and the page says so.
- Only those who hold a day are asked to agree, and that includes the organiser if they hold one. Saving or proposing days isn't agreeing, and a save that changes nothing clears no agreement.
- The organiser can change the machine or the supplier even once it's booked. Agreement stands, since yards do substitute machines.
- Reopening a hire ends any proposal, and agreement stands until something changes. The page first warns the organiser to put the order on hold. Before a booking, it says when reopening ends, or that it already has.
- Builders pay the organiser outside the app. The organiser records that, and can undo a builder's latest record, even a refund. The history and the mail then give the amount. If a paid share changes after a reopening or a confirmed change, the difference is owed one way or the other.
- Removing a builder frees their days and replaces the link, even if they left a moment before.

Changing a booked hire
- A proposal has its own tab and calendar, and starts from the booked days. Today can change, but no passed day. Once its days match the booking's, it's gone.
- Until it's confirmed, the run sheet, what's owed and the home screen's figures follow the booking.
- On each passed day the machine was on site or away, as the run sheet said, and on a spare day it was away. If it was on site yesterday, it can stay with no new fee or go back now, and its whole stay is priced afresh. If it was away, it needs a new delivery. Passed idle days are still paid for.
- A machine that goes back after an idle day is collected from whoever had it last. The run sheet prices no other choice for a gap that had begun when the change was proposed.
- Agreement to a proposal can't be taken back, but whoever gave it can still turn the proposal down.
- The last day to confirm a proposal is the first on which it differs from the booking, in its holder or in whether the machine is on site. After that it has lapsed, and the page says so until there's a new one or the hire is reopened.
- Someone who leaves or is removed loses their proposed days, which is a change to the proposal.
- The home screen says when a proposal is waiting for you to agree or to confirm. One that can't be agreed waits on nobody.
- The history has each step of a proposal but a lapse, and a confirmation's old and new totals.

The mail
- A builder is mailed when someone else's change clears their agreement, when the record of their payment or refund is undone, and when they're removed, unless they had already left.
- Each builder who holds a day is mailed when the hire is booked, reopened or deleted, and when its machine, its supplier or how to pay changes, whether or not it's booked. If a reopening ends a proposal that hadn't lapsed, those who only had days in that are mailed too, and the mail says that any proposed days have gone and have to be claimed again.
- Those who have to agree to a proposal are mailed their share when it's made, changed, withdrawn by a change, turned down or confirmed.
- The organiser is mailed when everyone has agreed to the price or to a proposal, and when someone who holds a day in a booked hire changes their site.
- Nothing else in a hire is mailed, not even a message or a proposal's lapse.
- A mail about a hire that its reader can no longer open names the machine and the organiser, and has no link. It only tells of a removal, a deletion or an undone record.
- A builder gets up to five mails about a hire at once, and then one every ten minutes. Mail also waits for as long as the relay is down. News that has waited goes out together in the next mail, which has the latest of each kind, less what's no longer true.
  - Each of these is one kind: being asked to agree again, being ready to book and being booked; any reopening; all news of a proposal; an undone payment or refund; and one builder's new site.
  - A removal, a deletion and an undone record always stay true. A reopening is no longer true while the hire is booked again, nor is a new site once that builder has gone. News of an open proposal is no longer true once that has ended or doesn't need its reader, nor is news of how one ended once their share has changed.
