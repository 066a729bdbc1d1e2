# One Digger, Several Builders

This is a web app for Australian owner-builders who share one equipment hire. An organiser enters the supplier's rates, and neighbours tap the days that they need. The app finds the cheapest plan, keeping the machine over a gap or sending it back, and splits the cost in proportion to what each would have paid alone. Once everyone has agreed, the organiser books it with the supplier and ticks off the payments. A booked hire's days only change by a proposal that every builder with a day agrees to.

## An example
Start the server from this folder. It needs no settings, saves its data in data/, and prints its mail instead of sending it.

    stet run --watch

1. Open http://127.0.0.1:8081 and press **Create an account**. Enter `ann@example.com`, the name `Ann` and the password `one-shared-digger`, and press **Join**. The server prints a code like `k5mx-nsuh-ypr7`. Enter that, and press **Join** again.
2. Press **Start a hire**. Enter `1.7 t digger` as the machine, `300` as the daily rate, `1000` as the weekly rate and `150` as the delivery fee. Make next Monday the first day and the Sunday after it the last, and press **Start the hire**.
3. Tap Wednesday, Thursday and Friday, and press **Save and agree to $1,050**. That's what Ann would pay alone.
4. Press **Copy link**, and open that link in a private window. Create an account there in the same way for `bo@example.com`, with the name `Bo`, and press **Join this hire**.
5. As Bo, tap Monday and Tuesday, and press **Save and agree to $479.17**. That changes the price, so Ann is asked again.
6. As Ann, press **Agree to $670.83**, then **Mark as booked**, and then **It's booked**.

One week and one delivery cover all five days, for $1,150. Bo's page now says "You owe Ann $479.17.", and both pages show these shares.

| Builder | Days | Alone | Share | Saves |
|-|-|-|-|-|
| Ann | 3 | $1,050 | $670.83 | $379.17 |
| Bo | 2 | $750 | $479.17 | $270.83 |

NOTES.md has the rest of the rules.

## What's proved
`stet prove` proves these for every input. No proof says that the app always answers without an overflow or a panic, what today's date is in each state, what the page draws, or which request a button sends. Those are only tested.

### The main promises
- **The plan is the cheapest.** It covers every claimed day, and no other bookings that cover them cost less. If a booking is changed once the machine has come, it's the cheapest of the plans that keep to where the machine was on each passed day.
- **The shares add up to the plan's cost.** Each is within a cent of its exact proportion, and none is negative. Nobody pays more than they would have alone, and a change to a booking in which someone would is never confirmed.
- **A day has one holder.** Nobody claims a day for someone else, or one that's held, has passed or is outside the hire's dates. A builder who stays in the hire only loses a day by giving it up, though proposed days also go if the proposal ends unconfirmed.
- **Any change to the days or the rates clears everyone's agreement,** and any change to a proposal clears all agreement to it. The exceptions are a confirmed proposal, and a builder who changes their own days and agrees in the same request.
- **Nobody agrees for someone else, or to a price that has since changed.** A request to agree, book or confirm names the days, rates and passed days that it's for, and only takes effect if they're still the same.
- **Nothing is booked until everyone who has a day has agreed.** While it's booked, its rates don't change. Its days and shares only change when the organiser confirms a proposal that everyone who holds a day, before or after, has agreed to.

The price's claims are in share/plan.stet and share/quote.stet. The others are in src/rules.stet and src/state.stet, and cover every save, even by code that's added later. They don't cover what an earlier release saved.

### The other promises
- A booked hire isn't deleted. Once its first day has begun, it isn't reopened, or moved to a state where it's still yesterday. A confirmed change can put off a first day that hasn't ended, but never alters who held a passed day, or whether the machine was on site.
- Only a booked hire has a proposal, and a change never starts from one that has lapsed. Only the organiser or someone who has to agree can end it.
- A payment or a refund leaves that builder having paid exactly their share, and only their latest record can be undone. While the records say that the organiser has their money, they stay in the hire and it isn't deleted.
- Nobody changes a hire without joining it, puts someone else in one, or changes another's site. Only the organiser edits, books, reopens or deletes it, records payments or removes someone. A removal replaces the link.
- A call can only read a hire through src/access.stet, which needs the id of one of its builders or its invitation code. The query for a hire's page answers an outsider as if there were no such hire, and shows the link only to the organiser. That the other queries pass the right id and show no link is only tested.
- The server sends a hire's page the saved days and any open proposal, with their prices. What's due from each builder is their share, and with the organiser's own it comes to the total. It only says that a message is the organiser's if their account wrote it.
- Once a request to save and agree has succeeded, it has saved those days and that agreement. That a refusal or a crash saves neither is only tested.
- Taps only count as ready to save if every one that would change something is listed to be sent. Which ones are too late, and that the buttons go by this, are only tested.
- The run sheet's rows have each day from the first claimed one to the last just once, with its holder. The machine's visits are in order and apart, and each starts on a claimed day.
- Waiting news of a removal, a deletion or an undone record isn't pushed out by news of another kind. Someone who is out of a hire is mailed as if there were no such hire. The words for a piece of news don't depend on the details for paying or the invitation link, but the rest of the mail is only tested.

## What's only tested
`stet test --scripts` runs the tests, which need Node 22.15 or later and Chromium. They go up to a whole year at the highest rates.

- **A fair request is accepted.** A server that refused everything would keep every promise above, so generated steps are played against both the server and a plain model (src/routes.tests).
- **The page shows the right figures.** The tests read them back, and compare them with sums that were done by hand. The run sheet's gaps, marks and order are compared with a slow model.
- **The right people are mailed the right news,** which is also compared with a plain model (src/mailing.tests).
- **Tapped days are only saved when they're meant to be.** That's tried on both calendars, over slow, lossy and dead networks, and in Chromium's emulation of a phone (src/taps/).
- The tests also cover races, crashes, out-of-date pages, outsiders who call the server directly, the limits on mail and on builders, the words in the history, and the home screen. That nobody can even agree to a proposal in which someone would pay more than alone is only tested too.

Some rules aren't proved, but are checked at every save as well as tested. The history is only added to, by builders in their own names, and records a new machine, supplier or booked site. News is only left for another builder in the hire, nobody goes over the daily limit, and only staff can set someone else's name. A hire's days, agreement and money have to belong to its builders even if an earlier release saved it, and the proofs about what's due and about a changed plan rest on that check.

## Limits
### Booking and money
- Only a booking holds builders to their shares. Until then even a passed day can be given up, so if a reopened hire's machine comes anyway, a builder can use it and owe nothing.
- A wrong rate can't be put right once a booked hire's first day has begun. A late booking holds builders to days that have passed, even if no machine came.
- Only exactly what's owed can be recorded as paid. A refund or a debt may only show under Payments, as when a hire is no longer booked or its days are over.
- A site that changes just before a booking or a confirmation leaves no trace in the history or the mail, so the order may have the old one.
- The organiser is trusted with the record of money. They can undo a real payment, reopen the hire and delete it, and the builder then has only the mail.
- Until the first day begins, the organiser can name a state further west if there's no proposal, which leaves up to three more hours to reopen the hire.
- A hire can't be handed over. If its organiser disappears, it can't be booked or settled, and a builder who has paid can't leave.

### Proposals
- A change is priced as if each passed day went as the run sheet said, and today can still change. So the organiser has to check with the supplier before confirming.
- Any builder can end a proposal, since proposing a day lets them turn it down. One who has to agree and can't be reached blocks it.
- The rule that nobody pays more than alone can block a sole builder's own change, although only they would pay.
- The bar for unsaved days says that people will be asked again even when a change would end the proposal.

### Tapping days
- The page can't know what a finger meant. For 0.85 seconds after a day is tapped, no button saves, agrees or discards, but a slower tap that lands on the bar counts as a press.
- A save can't be called back. With no signal the page keeps trying for 30 seconds, and if a try may have arrived, it holds those days until the server says what became of it.
- On another tab, the reminder of unsaved days just goes once it's too late for every tapped day. Only their calendar's tab says why.

### Mail and accounts
- The organiser isn't always mailed when a hire stops being ready to book, or when a proposal is off. So their last mail may be out of date.
- A full mailbox loses a mail, since any that the relay refuses for good is logged and dropped.
- Names needn't be unique, so anyone with the link can join under another's name. The mark on a message says whether it's the organiser's, but everything else goes by name alone.
- Anyone can sign up, unless share/joining.stet is changed. Someone with a hundred addresses could fill a 512 MB server in a day, or one account in a few months, and admins can't delete hires.

## Finding your way
AGENTS.md says what to keep in mind when changing the code.

- share/ has the pricing, which both the server and the page run, so that a tap is priced before it's saved.
- src/ is the server. Start at hire.stet and proposal.stet for the data, rules.stet for how it may change, and access.stet for who may see it. The files that routes.stet lists, such as hires.stet and proposals.stet, have the calls that the page makes. For the mail, news.stet is what's waiting, letters.stet words it and notices.stet sends it.
- site/src/ is the page, which starts at app.stet. taps.stet works out what a calendar's taps would do, and day_editor.stet keeps and saves them. Most of the page's tests are in src/, since they run the server too.

The page uses Stet's look, tabs, dialogs, toasts, avatars and icons, and extra/data_table for the shares. The builders, the payments, a proposal's changed days and the run sheet are short lists of sentences and buttons, so they aren't data tables. Stet has no calendar part, so that's our own.

## Putting it online
Stet's pages are experimental. For a hosting service, run `stet release --verify --target x86_64-linux-gnu` and then `stet deploy docker`, which adds a Dockerfile and out/backup. Verifying and deploying need Stet's extra tools, which are a separate download. `stet help deploy` lists the other kinds of host, and `stet doc SERVER-DEFAULTS` has the server's limits.

Ship everything in out/, and give it these settings.
- HOST=0.0.0.0 serves other machines, and PORT is 8080 by default. HOSTS lists the names that people call it by, separated by commas. The server refuses any other, apart from an address or a local name such as localhost.
- STET_BEHIND_PROXY=https says that a proxy in front of it handles TLS. With no proxy, as on a local network, set it to `none`. Passwords and cookies then travel unencrypted.
- DATA is the folder that it saves in, which has to be on a disk that lasts. After the first start, set DATA_THERE=1, so that it won't start empty if that disk is missing. Back it up with `out/backup --from FOLDER --to NEW_FOLDER`, and never with cp.
- ADMIN_EMAIL and ADMIN_PASSWORD add an admin. Use an address that's yours, since its mail can reset the password. If no admin can sign in, a new address adds another. At /people, staff invite and disable members, and admins give roles and can demote or disable each other.
- SMTP is the mail relay's HOST:PORT, and SMTP_LOGIN is user:password@HOST if it needs a login. MAIL_FROM is the sender's address, and SITE_URL is where a mail's links lead.
