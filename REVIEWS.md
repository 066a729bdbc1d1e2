# Reviews

## 9 January 2027, at commit 0a30325

### What was tried
- **On the built server, with Chromium:** taps and double taps at phone and desktop sizes, and a slow or dead network in the middle of a save. Also 30 builders holding 366 days at the highest rates, 30 one-tap saves racing for a day, an outsider and a 31st builder, markup and emoji in a name, the daily limit, and a restart after a kill.
- **In scenes:** a page left open over midnight, the year 9999, rates typed as "1,200.50" or "1.200", mail that has to wait, and each gap that README.md and NOTES.md name.
- **The prices:** on 25 random hires, the total and the one-tap button's share matched a separate model, and the run sheet had one delivery for each visit.

No wrong price, lost save, leak or panic was found. With 30 builders and 366 days, the timed calls took under 20 ms and a tap took about a quarter of a second. All five bugs are in the page.

Unless it says otherwise, each case starts from the same hire. Ann organises it for March 2027, at $300 a day, $1,000 a week and $150 a delivery. Bo holds the 8th and 9th, Ann the 10th to 12th, and Cy no days. Ann and Bo have agreed.

### Bugs, worst first

**1. On a phone, tapping two days in a row can save the first and agree to its price.**
- Input: the hire isn't booked. Cy opens it at 360×740 and doesn't scroll. She taps Sat 13, and 0.15 or 0.4 seconds later taps where Sun 14 was.
- Right answer: nothing is saved or agreed, since she only meant to pick days. NOTES.md says that nobody agrees to a price that they weren't shown, and she had no time to read one.
- What it did: the bar came up over that week, and her second tap pressed "Save and agree to $230". The history says "Cy claimed Sat 13 Mar" and "Cy agreed to pay $230". Ann's and Bo's agreement was cleared, both were mailed, and Cy doesn't have the 14th.
- At 390×844, the 29th and 30th do the same. The 25th and 26th press "Save my days", and the 22nd and 23rd press Discard, which loses both taps.
- It happens under Proposal too, with the week near the foot of the screen. There it cleared Ann's and Bo's agreement to a proposal that was ready to confirm. Agreement to a proposal has no button to take it back.

**2. Days that were saved come back as unsaved, and get into the next proposal.**
- Input: the hire is booked, and replies take a second. Cy taps the 13th under Proposal, presses "Propose and agree to $230", and opens Messages before the reply comes. Bo turns the proposal down, and proposes the 14th. Cy then taps the 22nd under Proposal.
- Right answer: she has no unsaved days until she taps the 22nd, and is then offered "Propose and agree to $271.70" for that one day. That's what happens if she waits for the reply before changing tabs.
- What it did: once it was turned down, her page said "You've picked days that aren't saved yet", though she had saved them. After the 22nd, the bar said "Claiming 2 days" and offered "Propose and agree to $464.52", which includes the 13th again.

**3. Discard seems to cancel a save that's stuck, but the days are still saved and agreed.**
- Input: the hire is booked. Cy taps the 13th under Proposal, loses her signal, and presses "Propose and agree to $230". Three seconds later she presses Discard, and four seconds after that the signal is back.
- Right answer: either nothing is saved, or the page doesn't let her think that she has discarded it.
- What it did: the bar went away, as it does for any Discard. The server then recorded "Cy proposed claiming Sat 13 Mar" and "Cy agreed to the proposal, and to pay $230". Under Days it's the same, and clears Ann's and Bo's agreement.

**4. In a large hire, the bar doesn't fit a phone.**
- Input: 30 builders with names like "Sarah Nguyen" hold a day each, and all have agreed. One of them taps the 31st.
- Right answer: the ticket says that the bar has to fit a phone, and a builder has to see the calendar to pick a second day.
- What it did: the bar named all 29 others. It was 612 pixels high on a 320×640 screen, which with the header leaves no room for the calendar. At 360×640 it was 521, which leaves less than one row.

**5. The bar says that people will be asked again when nobody will be.**
- Input: the hire is booked. Bo proposes the 13th, and Ann agrees. Bo taps the 13th again.
- Right answer: it says that this ends the proposal, after which there's nothing to agree to.
- What it did: it said that, but first said "Saving clears everyone's agreement, so Ann will be asked again."

### For the owner to decide
Each of these was seen, and follows the rules as they're written, but could hurt someone.

1. **A new site can miss the order.** Cy proposes the 22nd, all agree, and Ann reads the supplier an order for "Cy at Lot 3". Cy changes her site to Lot 99 while Ann's dialog is open, and Ann confirms. The order now says Lot 99, with no history, mail or warning. It's the same just before "Mark as booked".
2. **Any builder can end everyone's proposal.** Bo proposes moving a rained-out day, and Ann agrees. Cy has no days, so she's refused when she turns it down. She proposes the 31st, and then she can. It can happen by accident too. If she proposes today at 11 pm, a proposal that had six days left lapses at midnight, and nobody is mailed that it has.
3. **"Never more than alone" can block what the only builder wants.** Bo alone has booked the 8th, the 9th and the 12th to 21st, for $2,150. On the 12th he gives up the rest, which would cost $1,150. That's refused, as it's over $750 alone. Likewise, if he had the 8th to 11th, then on the 13th he can't add the 14th or the 15th, though only he would pay.
4. **Mail that has to wait can leave out what matters.** Each of these came after five mails in quick succession.
   - A change is confirmed, and another is proposed and withdrawn. Bo's only mail after that says "the booking stands. Your share is still $521.19", though it was booked at $479.17.
   - Ann undoes Bo's payments of $121.97 and $479.17. He's only told of the second.
   - Ann reopens the hire and books it again a minute later. Cy's proposed day has gone, and her last mail still asks her to agree to it. This is the open question in NOTES.md.
5. **An organiser with no days isn't told that a proposal is off.** Ann is mailed to check one with the supplier and confirm it. Bo then turns it down, and she gets no mail.
6. **One person who disappears freezes a hire.** While Bo doesn't answer, no change can be confirmed and he can't be removed, unless the hire can still be reopened. Only Ann can book, confirm or refund, and a builder who has paid can't leave without her.
7. **A builder can use the machine and not pay for it.** Ann reopens the hire, and the machine comes anyway. On the 10th, Bo gives up the 8th and 9th and leaves, owing nothing. In a booked hire, he can give up the 8th at 10 pm that day if Ann agrees and confirms it, and the hire can then be reopened.
8. **The organiser can wipe the record of a payment.** Ann undoes Bo's $479.17, reopens the hire and deletes it. He has three mails, and the app has nothing.
9. **The organiser can put off the first day by changing the state.** Ann names Western Australia, and then reopens the hire at 2 am on the 8th, Sydney time. The history only says that she "edited the details".
10. **Anyone who signs up can add about 2 MB a day.** Each of three new accounts posted 499 messages of 1,000 emoji before it was stopped, and admins can't delete a hire.
