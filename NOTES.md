# Notes

## Open questions about the spec
- **Should a tap that came too late also hold up the other buttons?** It stops both buttons for saving on its own calendar. If it's the only tap there, a builder can still agree to the saved price, or save taps on the other calendar, since neither can be half of that change.

## Rules that must always hold
The price
- The plan covers every claimed day, and no other way of hiring at those rates costs less. After a confirmed change, that's of the ways that keep to where the machine was on each passed day.
- The machine's stays are in order and apart, and each starts on a claimed day.
- The shares add up to the plan's cost, to the cent.
- Each share is in proportion to what that builder would have paid alone, to within a cent.
- Nobody pays more than they would have alone, and someone with no days pays nothing. A proposal in which anyone would can't be agreed or confirmed.

The days
- Only one builder holds a day.
- Nobody claims a day for someone else, or takes theirs. A builder only loses a day by giving it up, by leaving, or by being removed by the organiser.
- Nobody claims a day that has passed, or that's outside the hire's dates.
- Those hold in a proposal too, and the hire's dates include every proposed day.
- No confirmed change alters who held a passed day, or whether the machine was on site.

Tapped days
- The days that a builder has tapped on a calendar are saved all together or not at all, and only when they ask.
- While it's too late for any of them, no button saves the rest. The page names each such day, and offers to drop just that tap.
- What the page says is saved, unsaved or discarded really is. A tap that has been saved, from this page or another, never counts as unsaved again.
- While a save may still go through, the page says that it's still saving, and its days can't be discarded or tapped again. If it's refused, the taps stay, and can then be discarded.
- On either calendar, a tap within 0.7 seconds of tapping a day never saves, agrees or discards. The buttons work again within a second.

Agreement
- Any change to the days or the rates clears everyone's agreement, since people agreed to a price. Any change to a proposal clears all agreement to it, and a confirmed one is agreed by its holders.
- A builder who changes their own days, in a hire or its proposal, can agree to the new price in the same step. That saves both the days and the agreement, or neither, and still clears everyone else's.
- Nobody agrees for someone else, or to a price that they weren't shown.
- A hire is only booked once it has a claimed day, and everyone who has one has agreed. Its rates then stay as they are.
- A booked hire's days and shares change only when everyone who holds a day, before or after, has agreed to the price that they were shown, even $0.
- Only a booked hire has a proposal, and it has at most one. One that has lapsed never comes back.
- From the start of a booked hire's first claimed day, in its own state, it isn't reopened, or moved to a state where that day hasn't begun. Only a confirmed change can put off its first day, or end the booking.

The money
- What each builder is shown as due is their share. With the organiser's own share, it all comes to the total.
- A payment or a refund is for exactly what's owed, and a payment is only recorded while the hire is booked.
- Nobody leaves or is removed, and no hire is deleted, while the records say that the organiser has their money.

The mail
- News of a removal, a deletion or an undone record is never lost behind news of another kind.
- No mail tells someone what happened in a hire after they were out of it. Someone who rejoins is in it again.
- Nobody is mailed about what they did themselves.
- No mail carries the details for paying or the invitation link.

The history
- Only the organiser's messages carry the organiser's mark. Every other message, however old, is marked as a builder's or as from someone who is no longer in the hire, whichever is true now.
- A change to the machine, the supplier or a booked day's site is in the history, with the old and the new.

Who may do what
- **A visitor** can create an account and sign in.
- **Anyone who's signed in** can start a hire, and is then its organiser. With a hire's invitation link, they see its machine, dates, rates and organiser, and can join. They see nothing else of a hire that they're not in.
- **A builder,** who is anyone in a hire, sees all of it but the link. They claim and give up their own days, in a proposal if it's booked. They set their own site, agree to the price or take that back, post messages, and can leave. If they hold a day in the booking or the proposal, they agree to the proposal or turn it down.
- **The organiser** is a builder too. Only they change the details and rates, replace the link, remove a builder, mark the hire as booked, confirm a proposal, reopen it, record payments and delete it. They can turn a proposal down even if they hold no day.
- **Staff and admins** look after accounts. That gives them no way into a hire.

## Other rules that a user would notice
- Amounts are Australian dollars, entered with GST. A rate or a fee is at most $20,000.
- A week is any seven days in a row, and weekends are charged like other days.
- There's one fee, charged each time that the machine comes out, so the organiser enters it for the round trip. Moving it between neighbours is free.
- What someone would have paid alone is the cheapest plan for just their days, at the same rates and with their own deliveries.
- A hire's dates span at most 366 days, and it has at most 30 builders.
- In any 24 hours, someone adds at most 500 entries to the histories of their hires. Messages count, and so does starting a hire. A deleted hire's entries don't.
- "Today" is the date in the hire's state or territory.
- A claim of several days is saved whole or not at all. A save that changes nothing clears no agreement.
- Tapped days are only on that page until they're saved, so it asks before it's left or reloaded. It says so if it becomes too late to have one, or to give one up. A proposal has its own tab and calendar, and taps on one calendar are never saved to the other.
- Other days can be tapped during a save, and wait for the next one. Leaving the page doesn't stop a save, and the page says so.
- Only those who hold a day are asked to agree, and that includes the organiser if they hold one.
- The bar for unsaved days offers to save and agree in one tap, just when that builder would be asked to agree after saving. So it doesn't for a proposal that would end, that couldn't be agreed, or that wouldn't need them. The other button agrees to nothing.
- That tap gives the same two entries in the history, and the same mail, as saving and then agreeing. It never books or confirms. If a day is refused or the price isn't the one that was shown, nothing is saved and the tapped days stay on the page.
- If keeping the machine costs the same as sending it back, the plan keeps it.
- The run sheet prices each gap's other choice with the rest of the plan left as it is. Changing several gaps together may cost less than that, so where there are several, the page says that each figure is for that gap alone.
- The odd cents go to the shares that rounding down cut the most.
- A hire's dates can't be set wholly in the past, or moved so that they leave out a claimed day.
- The organiser can change the machine or the supplier even once it's booked. Agreement stands, since yards do substitute machines.
- When a hire is reopened, agreement stands until something changes.
- Before a reopening, the page warns the organiser to put the order on hold. Before a booking, it says when reopening ends, or that it already has.
- Until a hire is booked, a day that has passed can still be given up, since the machine may never have come. The organiser can also mark such a hire as booked late.
- Builders pay the organiser outside the app, once the hire is booked. The organiser records that, and can undo a builder's latest record, even a refund. If a paid share changes after a reopening or a confirmed change, the difference is owed one way or the other.
- Removing a builder frees their days and replaces the link, even if they left a moment before. The organiser can't leave.
- Nobody leaves or is removed while they hold days in a booked hire, and a hire isn't deleted while it's booked.
- A hire's messages and history can't be edited, and go only when the hire is deleted. Someone who joins later can read them all.
- Mail goes to a builder when someone else's change clears their agreement and when the hire is booked, and to the organiser when everyone has agreed. Messages aren't mailed.
- Each builder who holds a day is mailed when the hire is reopened or deleted, and when its machine, its supplier or how to pay changes, whether or not it's booked. A reopening is also mailed to anyone who only had days in the proposal that it ends, but not in one that had lapsed. When it ends a proposal, its mail also says that any proposed days have gone and have to be claimed again. If it has to wait and the hire is booked again by then, it's dropped.
- When someone who holds a day in a booked hire changes their site, the organiser is mailed. If that has to wait, they hear of each such builder who is still in the hire.
- A builder is mailed when they're removed, unless they had already left, and when the record of their payment or refund is undone. That mail and the history give the amount.
- A mail about a hire that its reader can no longer open names the machine and the organiser, and has no link. It only tells of a removal, a deletion or an undone record.
- A builder gets up to five mails about a hire at once, and then one every ten minutes. News that has to wait goes out together in the next mail: the latest of each kind, less what's no longer true. A removal, a deletion and an undone record always stay true. Being asked to agree again, being ready to book and being booked are one kind. So is all news of a proposal, so are a reopening that ends one and a reopening that doesn't, and so are an undone payment and an undone refund.
- Mail waits for as long as the relay is down. One that the relay refuses for good is logged and dropped.
- Someone can join a booked hire, but can only propose days unless it's reopened.
- A hire's organiser never changes.

Changing a booked hire
- A proposal starts from the booked days. Today can change, but no passed day. Once its days match the booking's, it's gone.
- Until it's confirmed, the run sheet, what's owed and the home screen's figures follow the booking.
- On each passed day the machine was on site or away, as the run sheet said, and on a spare day it was away. If it was on site yesterday, it can stay with no new fee or go back now, and its whole stay is priced afresh. If it was away, it needs a new delivery. Passed idle days are still paid for.
- What someone would have paid alone goes by all of their new days, passed or not, and takes no account of where the machine was.
- A machine that goes back after an idle day is collected from whoever had it last. The run sheet prices no other choice for a gap that had begun when the change was proposed.
- Proposing alone isn't agreeing. Agreement to a proposal can't be taken back, but whoever gave it can still turn the proposal down.
- If a confirmed change leaves no days, the hire is no longer booked. If its first day is now still to come, it can be reopened.
- The last day to confirm a proposal is the first on which it differs from the booking, in its holder or in whether the machine is on site. After that it has lapsed, and the page says so until there's a new one or the hire is reopened.
- Reopening ends a proposal. Someone who leaves or is removed loses their proposed days, which is a change to it.
- Once a booked hire has begun or while it has a proposal, it isn't moved to a state where it's still yesterday, since a passed day could then change.
- Those who have to agree are mailed their share when a proposal is made, changed, withdrawn by a change, turned down or confirmed. The organiser is mailed when all have agreed, and nobody is when it lapses. Waiting news of an open proposal is dropped once it has ended or no longer needs its reader, and news of how one ended is dropped if their share has changed since.
- The home screen says when a proposal is waiting for you to agree or to confirm. One that can't be agreed waits on nobody.
- The history has each step of a proposal but a lapse, and a confirmation's old and new totals.
