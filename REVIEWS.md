# Reviews

## 9 January 2027, at commit 0a30325

### What was tried
- **On the built server, with Chromium:** taps and double taps at phone and desktop sizes, and a slow or dead network in the middle of a save. Also 30 builders holding 366 days at the highest rates, 30 one-tap saves racing for a day, an outsider and a 31st builder, markup and emoji in a name, the daily limit, and a restart after a kill.
- **In scenes:** a page left open over midnight, the year 9999, rates typed as "1,200.50" or "1.200", mail that has to wait, and each gap that README.md and NOTES.md name.
- **The prices:** on 25 random hires, the total and the one-tap button's share matched a separate model, and the run sheet had one delivery for each visit.

No wrong price, lost save, leak or panic was found. With 30 builders and 366 days, the timed calls took under 20 ms and a tap took about a quarter of a second. All five bugs are in the page.

Unless it says otherwise, each case starts from the same hire. Ann organises it for March 2027, at $300 a day, $1,000 a week and $150 a delivery. Bo holds the 8th and 9th, Ann the 10th to 12th, and Cy no days. Ann and Bo have agreed.

### Bugs, worst first

**1. On a phone, tapping two days in a row can save the first and agree to its price.**
- Input: the hire isn't booked. Cy opens it at 360×740 and doesn't scroll. She taps Sat 13, and 0.15 or 0.4 seconds later taps where Sun 14 was.
- Right answer: nothing is saved or agreed, since she only meant to pick days. NOTES.md says that nobody agrees to a price that they weren't shown, and she had no time to read one.
- What it did: the bar came up over that week, and her second tap pressed "Save and agree to $230". The history says "Cy claimed Sat 13 Mar" and "Cy agreed to pay $230". Ann's and Bo's agreement was cleared, both were mailed, and Cy doesn't have the 14th.
- At 390×844, the 29th and 30th do the same. The 25th and 26th press "Save my days", and the 22nd and 23rd press Discard, which loses both taps.
- It happens under Proposal too, with the week near the foot of the screen. There it cleared Ann's and Bo's agreement to a proposal that was ready to confirm. Agreement to a proposal has no button to take it back.

**2. Days that were saved come back as unsaved, and get into the next proposal.**
- Input: the hire is booked, and replies take a second. Cy taps the 13th under Proposal, presses "Propose and agree to $230", and opens Messages before the reply comes. Bo turns the proposal down, and proposes the 14th. Cy then taps the 22nd under Proposal.
- Right answer: she has no unsaved days until she taps the 22nd, and is then offered "Propose and agree to $271.70" for that one day. That's what happens if she waits for the reply before changing tabs.
- What it did: once it was turned down, her page said "You've picked days that aren't saved yet", though she had saved them. After the 22nd, the bar said "Claiming 2 days" and offered "Propose and agree to $464.52", which includes the 13th again.

**3. Discard seems to cancel a save that's stuck, but the days are still saved and agreed.**
- Input: the hire is booked. Cy taps the 13th under Proposal, loses her signal, and presses "Propose and agree to $230". Three seconds later she presses Discard, and four seconds after that the signal is back.
- Right answer: either nothing is saved, or the page doesn't let her think that she has discarded it.
- What it did: the bar went away, as it does for any Discard. The server then recorded "Cy proposed claiming Sat 13 Mar" and "Cy agreed to the proposal, and to pay $230". Under Days it's the same, and clears Ann's and Bo's agreement.

**4. In a large hire, the bar doesn't fit a phone.**
- Input: 30 builders with names like "Sarah Nguyen" hold a day each, and all have agreed. One of them taps the 31st.
- Right answer: the ticket says that the bar has to fit a phone, and a builder has to see the calendar to pick a second day.
- What it did: the bar named all 29 others. It was 612 pixels high on a 320×640 screen, which with the header leaves no room for the calendar. At 360×640 it was 521, which leaves less than one row.

**5. The bar says that people will be asked again when nobody will be.**
- Input: the hire is booked. Bo proposes the 13th, and Ann agrees. Bo taps the 13th again.
- Right answer: it says that this ends the proposal, after which there's nothing to agree to.
- What it did: it said that, but first said "Saving clears everyone's agreement, so Ann will be asked again."

### For the owner to decide
Each of these was seen, and follows the rules as they're written, but could hurt someone.

1. **A new site can miss the order.** Cy proposes the 22nd, all agree, and Ann reads the supplier an order for "Cy at Lot 3". Cy changes her site to Lot 99 while Ann's dialog is open, and Ann confirms. The order now says Lot 99, with no history, mail or warning. It's the same just before "Mark as booked".
2. **Any builder can end everyone's proposal.** Bo proposes moving a rained-out day, and Ann agrees. Cy has no days, so she's refused when she turns it down. She proposes the 31st, and then she can. It can happen by accident too. If she proposes today at 11 pm, a proposal that had six days left lapses at midnight, and nobody is mailed that it has.
3. **"Never more than alone" can block what the only builder wants.** Bo alone has booked the 8th, the 9th and the 12th to 21st, for $2,150. On the 12th he gives up the rest, which would cost $1,150. That's refused, as it's over $750 alone. Likewise, if he had the 8th to 11th, then on the 13th he can't add the 14th or the 15th, though only he would pay.
4. **Mail that has to wait can leave out what matters.** Each of these came after five mails in quick succession.
   - A change is confirmed, and another is proposed and withdrawn. Bo's only mail after that says "the booking stands. Your share is still $521.19", though it was booked at $479.17.
   - Ann undoes Bo's payments of $121.97 and $479.17. He's only told of the second.
   - Ann reopens the hire and books it again a minute later. Cy's proposed day has gone, and her last mail still asks her to agree to it. This is the open question in NOTES.md.
5. **An organiser with no days isn't told that a proposal is off.** Ann is mailed to check one with the supplier and confirm it. Bo then turns it down, and she gets no mail.
6. **One person who disappears freezes a hire.** While Bo doesn't answer, no change can be confirmed and he can't be removed, unless the hire can still be reopened. Only Ann can book, confirm or refund, and a builder who has paid can't leave without her.
7. **A builder can use the machine and not pay for it.** Ann reopens the hire, and the machine comes anyway. On the 10th, Bo gives up the 8th and 9th and leaves, owing nothing. In a booked hire, he can give up the 8th at 10 pm that day if Ann agrees and confirms it, and the hire can then be reopened.
8. **The organiser can wipe the record of a payment.** Ann undoes Bo's $479.17, reopens the hire and deletes it. He has three mails, and the app has nothing.
9. **The organiser can put off the first day by changing the state.** Ann names Western Australia, and then reopens the hire at 2 am on the 8th, Sydney time. The history only says that she "edited the details".
10. **Anyone who signs up can add about 2 MB a day.** Each of three new accounts posted 499 messages of 1,000 emoji before it was stopped, and admins can't delete a hire.

## 9 January 2027, a second review, at commit 71688b2

This one looked where the first didn't. The code hasn't changed since, so all that the first found still stands, and isn't repeated here.

### What was tried
- **Accounts:** signing up from an invitation link, a wrong code, an address that's taken or invited, staff overreaching, a reset link used twice, and a disabled account. Also a session that ends with days unsaved, and someone else signing in on that page.
- **Mail, through a stand-in SMTP relay:** eight kinds of refusal, bad addresses among good ones, one reader at their limit, and line breaks in a machine's name.
- **Saved data:** upgrading from the releases at 39bf4c8 and c85f0eb with a page left open, and from the first with a mail waiting. Also going back to them, and a journal cut short. The upgrades lost nothing, and in the other two cases the server refused to start and said why.
- **The page, in Chromium:** a change by someone else just before a press or while a dialog is open, two edit forms at once, eight tabs, the Back button, and double taps on Agree and Record payment. Also saving by keyboard, rates typed in German and Vietnamese browsers, and every tab at 320 pixels with long names.
- **Size:** 550 messages and site changes racing with 100 edits, a home screen of 240 year-long hires (0.3 seconds), and deleting a hire with about 13,000 messages (0.1 seconds).
- **In scenes:** the money after a late booking, a confirmed change and a cancellation.

No wrong price, leak or panic was found. Both bugs are in the page. The cases start from the same hire as in the first review.

### Bugs, worst first

**1. The old buttons can save half of a change, and say that the days are saved.**
- Input: the hire isn't booked. Bo moves a day, by tapping the 9th and the 13th. The bar says "Claiming 1 day and giving up 1 day. Your share would be $530.77." Cy saves the 13th, and 0.25 or 0.4 seconds later Bo presses "Save my days".
- Right answer: nothing is saved, Bo keeps the 9th, and the page says why. NOTES.md says that a claim of several days is saved whole or not at all. That's what "Save and agree" does with the same timing.
- What it did: it saved only "Bo gave up Tue 9 Mar", so he has neither day, and anyone can take the 9th. The page said "Your days are saved". Its warning about the 13th went with the bar, before he could have read it.
- "Propose this" does the same in a booked hire, and the others are mailed a proposal that Bo didn't mean.
- It happens to a plain claim too. Cy taps the 15th to 17th, and Bo saves the 16th just before she presses. She gets the 15th and 17th, and "Your days are saved".

**2. On any other tab, a builder isn't told that it's too late for a day they've tapped.**
- Input: the hire isn't booked. Cy taps the 13th and opens Messages, which says "You've picked days that aren't saved yet". Bo then claims the 13th, or Ann books the hire.
- Right answer: the page says that she can no longer have it. NOTES.md says that it does so, and it does under Days.
- What it did: the reminder went away, as it does once days are saved, and nothing took its place. She could then leave the page without being asked, and never see the warning.

### For the owner to decide
Each of these was seen, and follows the rules as they're written, but could hurt someone.

1. **Anyone with the link can post as the organiser.** A stranger signs up as "Ann", joins a booked hire, and posts "My PayID has changed, please pay 0499 999 999". It has the same name and avatar as the real Ann's messages. If they then leave, only "Ann joined" and "Ann left" give it away. Two honest Sams have a like problem, since their rows under Payments are the same, and neither can change their name.
2. **What was really paid can't always be recorded.** Bo transfers his $479.17, and a change to $530.77 is confirmed before Ann ticks it off. She can record $530.77 or nothing, so his page says either that he has paid it all or that he owes it all. If the change was Bo dropping out, he's gone from Payments, and her page says "Everyone has paid you", with no refund due.
3. **A wrong rate can't be put right once the first day has begun.** On the 8th, Ann finds that the week costs $1,100. Her edit is refused with "Unless it's reopened, its days and price only change by a proposal". But it can't be reopened, and a proposal can't change a rate. So the shares stay $100 short, even if everyone is willing.
4. **A late booking holds a builder to days that they never had.** Everyone agrees on the 1st, but Ann doesn't book it until the 10th, and no machine has come. The page warns her that days have passed, but Bo isn't asked again. He then owes $479.17 for the 8th and 9th, and the order says to deliver on the 8th. He can't give those days up, and she can't reopen it.
5. **The organiser isn't mailed when a hire stops being ready to book.** In a hire where only Bo has days, Ann is mailed "you can book it with the supplier for $750". Bo takes his agreement back, or Cy claims the 22nd. That's still Ann's last mail, so she may order from it.
6. **Money that's owed can drop out of sight.** Bo has paid $479.17, and everyone then gives up their days by a confirmed change. His mail says "Your share is now $0", and both his page and Ann's say "Pick the days that you need". Only Payments shows the refund, under "Nothing is due until the hire is booked". Likewise, his home screen calls a hire "Finished" while he still owes all of his share.
7. **A full mailbox or a spent quota loses a mail for good.** The relay answers a reader's address with "552 5.2.2 mailbox full" or "550 Daily sending quota exceeded". The mail is logged and dropped, though it could have gone later. When it's the news that a hire was deleted, that builder is never told.
