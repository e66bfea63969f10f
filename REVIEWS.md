# Reviews

## 2027-01-08, of 43e9115
Three bugs, none of which gives a wrong share, total or record. In the cases, Rita is the agent for 12 Mill Lane.

### Bugs, worst first
**1. A seller who misses their invitation can't get in to read the transfer.**
- Input: Ann and Cy own half each, and Cy has never signed in. Rita records the sale of all Cy's share to Ann. He opens his mail eight days later.
- Right answer: he can read the transfer. Rule 8 in NOTES.md promises that for as long as the lot is kept, and its only exception is a disabled account.
- What happened: his link says that it has expired. "Forgot your password?" mails nothing. "Create an account" takes its mailed code, and then says "ask to be invited again". Rita can't do that: asking him is refused with "They no longer own a share of this lot", and so is inviting him, unless she's an admin. He only got in once an admin had invited him again under People.

**2. After a short mail outage, an owner's last mail says that they hold a share which they don't.**
- Input: Ann owns 1/2, Bo 1/3 and Cy 1/6. The relay answers 451 or 421, or is down, for 20 seconds. Meanwhile Rita records a sale of 1/2 from Ann to Bo. Once the relay is back, she undoes it.
- Right answer: each can tell from their mail that they hold what they did before. NOTES.md says that it gives "what its reader now holds".
- What happened: the correction's mails came first, and the sale's came after them, by 280 seconds with a 451 or 421, and by 11 if the relay had been down. So Ann's last mail says "You now hold none of the lot", and Bo's says 5/6. Both of their mails have the same deed's date, and neither's text says when it was recorded or that it was undone.
- Likewise, if Cy grants a letter during the outage and withdraws it after, Rita's last mail is "A letter has been granted".

**3. One parcel can be recorded twice.**
- Input: Rita records parcel "Block 12 Lot 3", and then "Block 12  Lot 3", with two spaces. A no-break space, as in pasted text, does the same.
- Right answer: the second is refused, as "block 12 lot 3 " is. NOTES.md says that an agent can't record the same parcel number twice.
- What happened: both were saved, and her list shows two rows that read just alike. Each has its own owners and letters, so a sale that's recorded on one leaves the seller's letter counting on the other.

### For the owner to decide
These are gaps that NOTES.md or README.md allows, and that could hurt someone.
1. **Undoing a sale of the seller's whole share doesn't put the jobs back,** though the ticket for undoing asks for that. It's the open question in NOTES.md. It's an easy mistake to make, since the form fills in the whole share.
   - Ann (1/2) and Cy (1/6) grant zoning, and the job has 2/3. Rita records Ann's 1/2 as sold to Bo, and undoes it. The job has 1/6 and reads "Not enough". The correction's mail doesn't tell Ann that her letter has ended. Rita is told to ask her again, which is refused if she has asked her that day.
   - If Ann had declined the zoning, her no is gone. It's back on her card at once, and the next day's "Ask all" mails her about it. So an agent can clear any no with a sale and an undo.
2. **A filing that only had its majority by a mistake looks sound in the lists.** Bo (1/3) grants zoning. Rita records a sale of 1/4 from Ann to him, records the filing with 7/12, and undoes the sale. The record warns of a late transfer, as the ticket asks. But Rita's list of filings shows 7/12 with no mark, and Bo's page says "Your share then: 7/12". Nothing says that the true total was 1/3.
3. **Nobody tells the agent that a transfer's mail was refused.** With a relay that answers 550 for the buyer's address, the transfer is recorded as usual, and no screen shows that the buyer got neither the mail nor the invitation.

### Tried, with nothing found
- On the built server, 6,000 random steps against a separate model with exact fractions: sales, 490 undos, letters, withdrawals, noes and 202 filings. Shares, letters' statuses, jobs' rows, records, their warnings and each owner's transfers all agreed.
- Sixteen undos at once, an undo by an owner or a visitor, and a kill and restart. Forty refused or deferred addresses didn't hold up anyone else's mail.
- Odd shares, email addresses and names, such as ones with line breaks or a NUL, and dates in 1899 and 9999.
- On the page: a sale, a letter, a recording, a change of job or midnight while a form is open, a lost reply to a transfer or an undo, and a table of 25 and of 26 rows.
- A lot of 3,000 owners, and one with 960 letters and 20 jobs. No call took half a second.
