# One Digger, Several Builders

A web app for Australian owner-builders who share one equipment hire. An organiser enters the supplier's daily rate, weekly rate and delivery fee, and sends round a link. Neighbours tap the days that they need, and can save them and agree to their share in one tap. The app finds the cheapest plan, keeping the machine over a gap or sending it back, and splits the cost in proportion to what each would have paid alone. Once everyone has agreed, the organiser books it from a run sheet and ticks off the payments. If plans change after that, even once the machine is on site, builders propose new days, agree to the new shares, and the organiser confirms them.

    stet run --watch      # serves it at http://127.0.0.1:8081, and prints the mail that it would send
    stet test --scripts   # runs the tests, which need Node 22.15 or later and Chromium
    stet prove            # proves the claims

It starts with no settings and no data. Create an account with the code that's printed, and start a hire. NOTES.md has the rules, and any question that's still open.

## Limits
- **Only a booking holds builders to their shares.** The app can't know whether a machine came, so in an unbooked hire even a day that has passed can be given up. If a reopened hire's machine comes anyway, a builder can use it, drop out and owe nothing. So put the order on hold until it's booked again.
- **A change is priced from the run sheet.** The app can't know what the machine really did, or whether today's truck has come. It takes each passed day to have gone as planned, and lets today change. So the organiser has to check with the supplier before confirming.
- **The first day goes by the state that the hire names.** Until that day begins, the organiser can name one further west if there's no proposal, which leaves up to three more hours to reopen it.
- **The organiser is trusted with the record of money.** They can undo a real payment, reopen the hire and delete it, history and all. The builder is mailed, but the app keeps nothing.
- **A hire can't be handed over.** If its organiser disappears, it can't be booked or settled, and a builder who has paid can't leave.
- **The page can't know what a finger meant.** It goes by time alone. For 0.85 seconds after a day is picked or unpicked, on either calendar, no button saves, agrees or discards. A slower tap that lands on the bar counts as a press, even if it was meant for a day that the bar has covered. Those days can be scrolled into sight.
- **A save can't be called back.** With no signal, the page keeps trying for 30 seconds. If a try may have arrived, it holds those days until the server says what became of it.
- **Names needn't be unique.** Anyone with the link can join under the organiser's name or another builder's. The mark above each message says whether it's the organiser's, whatever the name or the words say. It doesn't tell two builders apart, and the other lines of the history, the calendar, the payments and the mail go by name alone.
- **Anyone can sign up.** Each account's saves are limited, but someone with a hundred addresses could fill a 512 MB server in a day, or one account in a few months, and admins can't delete hires. share/joining.stet can make it by invitation only.

## What's proved
Three things are left out of all of these, and are only tested:
- That the app always answers, with no overflow or panic. The tests go up to a whole year at the highest rates.
- What today's date is in each state, which decides whether a day has begun or passed.
- What the page draws, and which request a tap sends.

For any rates and any claimed days (share/plan.stet, visits.stet and quote.stet):
- The plan covers every claimed day, and no other bookings that cover them cost less. The machine only goes back if that's cheaper than keeping it, and nobody pays more than they would have alone.
- A change that's proposed once the machine has come has a weaker promise. Its plan covers the days and keeps to where the run sheet had the machine on each passed day, and no other such plan costs less. A share can then be more than alone, in which case the change can't be confirmed.
- The machine's visits are in order, with at least a day between them, and each starts on a claimed day.
- The shares add up to the plan's cost, and each builder who holds a day has one.
- Each share is less than a cent from its exact proportion, going by the lowest price for that builder's days alone.
- Nobody pays less than nothing.
- The order that the days were claimed in changes no share.

For every save, even by code that's added later, but not for what an earlier release saved (src/rules.stet and src/state.stet):
- A day has one holder. In a hire or its proposal, nobody claims a day for someone else, or one that's held, has passed or is outside the hire's dates. A builder who stays in a hire only loses a day by giving it up, though proposed days also go if the proposal lapses, is turned down or ends in a reopening.
- Any change to the days or the rates clears everyone's agreement, unless it's a confirmed proposal. Any change to a proposal clears all agreement to it. A builder who changes their own days can agree in the same request, but everyone else is still cleared.
- Nobody agrees for someone else.
- A request to agree, book or confirm names the days, rates and passed days that it's for, which fix every share. It only takes effect if the hire or its proposal has just those. Nobody's agreement moves to a new price in any other way.
- A hire is only booked if it has a claimed day, and everyone who has one has agreed. While it's booked, its rates don't change and it isn't deleted. From the start of its first claimed day, it isn't reopened, or moved to a state where it's still yesterday. A confirmed change can still give up that day before it ends, which puts the first day off.
- A booked hire's days and shares change only when the organiser confirms its proposal, everyone who holds a day before or after has agreed to that, and nobody then pays more than they would have alone. It stays booked unless no days are left.
- No confirmed change alters who held a passed day or whether the run sheet had the machine on site, and no plan that keeps to those and covers the new days costs less.
- Only a booked hire has a proposal, and its days are within the hire's dates and held by its builders. A change never starts from one that has lapsed.
- Only the organiser or someone who has to agree to a proposal can end it. But any builder becomes one of those by proposing a day.
- A payment or a refund leaves that builder having paid exactly their share, and a payment is only recorded while the hire is booked. No record is edited, and only a builder's latest is undone.
- While the records say that the organiser has a builder's money, that builder stays in the hire and it isn't deleted. The organiser can undo those records. A hire's days and agreement belong to builders who are in it.
- Someone outside a hire can't change it without joining, nobody is put in one by someone else, and nobody changes another's site. Only its organiser changes its details, its link or its payments, removes someone else, books it, reopens it or deletes it.

For saving and agreeing in one tap (src/days.stet and src/proposals.stet):
- Once it has succeeded, the hire or its proposal has the days that the request named, and that builder has agreed. That a refusal or a crash saves neither comes from the store, and is only tested here.

For the figures that the server sends (src/balances.stet, src/hires.stet and src/home.stet):
- A hire's page gets its saved days and rates, and their price. What it's told is due from each builder is their share, and what they've paid is the sum of their records. The home screen gets the same share.
- It gets the saved proposal's days and their price, unless a day has passed on which that differs from the booking. The last day to confirm it is the first such day. That the page is sent that date, and who has agreed, is only tested.
- Nobody is billed twice. What's due from everyone and the organiser's own share add up to the total.

For the messages (src/history.stet):
- The page is told that a message is the organiser's just when the organiser's account wrote it, and otherwise whether its author is still in the hire. Drawing the mark from that is only tested.

For the run sheet (site/src/run_sheet.stet and stays.stet):
- Its rows have every day from the first claimed one to the last, with none missed or repeated. Each is a turn of the builder who holds its days, or a gap whose days nobody holds. That it also lists any idle days before the last pick-up is only tested.
- Each visit's first and last days are paid for. Both are claimed, unless a change sends the machine back after a passed idle day. Every claimed day is in just one visit.

For the calendar (site/src/taps.stet):
- Each tapped day that would change a builder's days is listed either to be saved or as too late. Which of the two is only tested. So is remembering the taps, and forgetting them after a save.
- Taps only count as ready to save if every one that would change something is listed to be saved. That the buttons go by this, and do work otherwise, is only tested.

For the mail (src/news.stet, src/letters.stet and src/secrecy.stet):
- While news of a removal, a deletion or an undone payment or refund waits to be mailed, later news doesn't push it out. The exception is that a second undone record replaces the first. That waiting news is then mailed, and isn't cleared away before that, is only tested.
- Someone who is out of a hire is mailed the same as if there were no such hire, so it all comes from the news that was left for them.
- The words for a piece of news don't depend on the details for paying or the invitation link. That the heading and the link around them don't either is only tested.

For who sees what (src/access.stet, src/secrecy.stet and src/leaving.stet):
- A query or a mutation can only look inside a hire or its history through src/access.stet. That gives a hire only for the id of one of its builders, or for its invitation code. The mutation for joining takes that code.
- The query for a hire's page sends nobody but the organiser anything that depends on the link, and answers an outsider as if there were no such hire.
- Once the mutation for removing a builder has succeeded, they're out of the hire and it has a new link.

## What's checked at every save, and tested
- A hire's history is only added to, by its builders in their own names, until the hire is deleted. That covers its messages.
- A change to the machine, the supplier or a booked day's site comes with an entry that has the old and the new.
- News is only left for someone who is in the hire, and never for whoever made the change. No user's change takes any away, except by news of the same kind.
- Nobody goes over the daily limit on changes and messages.
- Only staff can set someone else's name.
- A hire's days, agreement and money belong to builders who are in it. That's proved of each change, and this check also covers the hires that a new release starts with. It covers a proposal's days too, and that the machine only ever came on a claimed day. The proofs that what's due adds up, and those about a changed hire's plan, rest on it.

## What's only tested
- That a fair request is accepted. Generated steps are played against the server and a plain model, which have to agree (src/routes.tests). The model prices each proposal afresh every day, by trying every plan.
- That nobody can agree to a proposal in which someone would pay more than alone, that a changed plan keeps the machine when sending it back saves nothing, and what the home screen says is waiting on you.
- When the page offers to save and agree in one tap, and that it gives the same history and mail as doing one and then the other.
- That no button acts just after a day is tapped, that a save which may still go through can't be discarded, and that a saved tap never comes back as unsaved. Those are tried on both calendars, over slow, lossy and dead networks (src/stray_taps.tests and src/unsaved_days.tests). The touches are Chromium's emulation of a phone.
- That the other queries pass the signed-in user's id and show no link, and how little an invitation shows.
- What the run sheet says that each gap saves, whether it's marked as kept or sent back, its delivery and pick-up marks, and the words of the order. Those are compared with a slow model on generated hires.
- How the page draws each figure, and the sums that it does itself, such as what's still to come in. The tests read those back, and compare them with sums that were done by hand.
- Who is mailed what, and that waiting news goes out together, less what's no longer true. Generated steps are compared with a plain model (src/mailing.tests).
- That no query shows waiting news, which has its own copy of a machine's name and an undone amount.
- The limit on mail, the words and amounts in the history, and the limit of 30 builders.
- Races, out-of-date screens, lost replies, crashes, and outsiders who call the server directly.

## Finding your way
- share/ has the pricing, which the server and the page both run, so that a tap is priced before it's saved.
- src/ is the server. Start at hire.stet for the data, rules.stet for how it may change, and access.stet for who may see it. proposals.stet changes a booked hire, and share/past.stet is what such a change has to keep to. For the mail, news.stet is what's waiting, letters.stet words it and notices.stet sends it. The files that routes.stet lists export what the page calls.
- site/src/ is the page, which starts at app.stet. day_editor.stet keeps a calendar's taps, and saves them. Most of its tests are beside the server's, since they run both.

The page uses Stet's look, tabs, dialogs, toasts, avatars and icons, and extra/data_table for the shares. The builders, the payments, a proposal's changed days and the run sheet are short lists of sentences and buttons, so they aren't data tables. Stet has no calendar part, so that's our own.

Anyone can create an account, with a code that's mailed to them. Admins give roles at /people, and can demote or disable each other. Staff can invite members and disable them. Neither role opens a hire.

## Putting it online
Stet's pages are experimental, and `stet doc KNOWN.pages` lists their known bugs.

For a hosting service, run `stet release --verify --target x86_64-linux-gnu` and then `stet deploy docker`, which adds a Dockerfile and out/backup. Ship everything in out/, and give it these settings. `stet doc DEPLOY BACKUPS` has the rest.
- HOST=0.0.0.0 serves other machines, and PORT is 8080 by default. HOSTS lists the names that people call it by, separated by commas, such as notes.example.com or a router's nas.lan or nas.fritz.box. The server refuses any other, apart from an address or a local name such as localhost.
- STET_BEHIND_PROXY=https says that a proxy in front of it handles TLS. With no proxy, as on a local network, set it to `none`. Passwords and cookies then travel unencrypted.
- DATA is the folder that it saves in, which has to be on a disk that lasts. After the first start, set DATA_THERE=1, so that it won't start empty if that disk is missing. Back it up with `out/backup --from FOLDER --to NEW_FOLDER`, and never with cp.
- ADMIN_EMAIL and ADMIN_PASSWORD add an admin. Use an address that's yours, since its mail can reset the password. If no admin can sign in, a new address adds another.
- SMTP is the mail relay's HOST:PORT, and SMTP_LOGIN is user:password@HOST if it needs a login. MAIL_FROM is the sender's address, and SITE_URL is where a mail's links lead.
