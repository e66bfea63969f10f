# Reviews

## 2027-01-08, of 43e9115
Three bugs, none of which gives a wrong share, total or record. In the cases, Rita is the agent for 12 Mill Lane.

### Bugs, worst first
**1. A seller who misses their invitation can't get in to read the transfer.**
- Input: Ann and Cy own half each, and Cy has never signed in. Rita records the sale of all Cy's share to Ann. He opens his mail eight days later.
- Right answer: he can read the transfer. Rule 8 in NOTES.md promises that for as long as the lot is kept, and its only exception is a disabled account.
- What happened: his link says that it has expired. "Forgot your password?" mails nothing. "Create an account" takes its mailed code, and then says "ask to be invited again". Rita can't do that: asking him is refused with "They no longer own a share of this lot", and so is inviting him, unless she's an admin. He only got in once an admin had invited him again under People.

**2. After a short mail outage, an owner's last mail says that they hold a share which they don't.**
- Input: Ann owns 1/2, Bo 1/3 and Cy 1/6. The relay answers 451 or 421, or is down, for 20 seconds. Meanwhile Rita records a sale of 1/2 from Ann to Bo. Once the relay is back, she undoes it.
- Right answer: each can tell from their mail that they hold what they did before. NOTES.md says that it gives "what its reader now holds".
- What happened: the correction's mails came first, and the sale's came after them, by 280 seconds with a 451 or 421, and by 11 if the relay had been down. So Ann's last mail says "You now hold none of the lot", and Bo's says 5/6. Both of their mails have the same deed's date, and neither's text says when it was recorded or that it was undone.
- Likewise, if Cy grants a letter during the outage and withdraws it after, Rita's last mail is "A letter has been granted".

**3. One parcel can be recorded twice.**
- Input: Rita records parcel "Block 12 Lot 3", and then "Block 12  Lot 3", with two spaces. A no-break space, as in pasted text, does the same.
- Right answer: the second is refused, as "block 12 lot 3 " is. NOTES.md says that an agent can't record the same parcel number twice.
- What happened: both were saved, and her list shows two rows that read just alike. Each has its own owners and letters, so a sale that's recorded on one leaves the seller's letter counting on the other.

### For the owner to decide
These are gaps that NOTES.md or README.md allows, and that could hurt someone.
1. **Undoing a sale of the seller's whole share doesn't put the jobs back,** though the ticket for undoing asks for that. It's the open question in NOTES.md. It's an easy mistake to make, since the form fills in the whole share.
   - Ann (1/2) and Cy (1/6) grant zoning, and the job has 2/3. Rita records Ann's 1/2 as sold to Bo, and undoes it. The job has 1/6 and reads "Not enough". The correction's mail doesn't tell Ann that her letter has ended. Rita is told to ask her again, which is refused if she has asked her that day.
   - If Ann had declined the zoning, her no is gone. It's back on her card at once, and the next day's "Ask all" mails her about it. So an agent can clear any no with a sale and an undo.
2. **A filing that only had its majority by a mistake looks sound in the lists.** Bo (1/3) grants zoning. Rita records a sale of 1/4 from Ann to him, records the filing with 7/12, and undoes the sale. The record warns of a late transfer, as the ticket asks. But Rita's list of filings shows 7/12 with no mark, and Bo's page says "Your share then: 7/12". Nothing says that the true total was 1/3.
3. **Nobody tells the agent that a transfer's mail was refused.** With a relay that answers 550 for the buyer's address, the transfer is recorded as usual, and no screen shows that the buyer got neither the mail nor the invitation.

### Tried, with nothing found
- On the built server, 6,000 random steps against a separate model with exact fractions: sales, 490 undos, letters, withdrawals, noes and 202 filings. Shares, letters' statuses, jobs' rows, records, their warnings and each owner's transfers all agreed.
- Sixteen undos at once, an undo by an owner or a visitor, and a kill and restart. Forty refused or deferred addresses didn't hold up anyone else's mail.
- Odd shares, email addresses and names, such as ones with line breaks or a NUL, and dates in 1899 and 9999.
- On the page: a sale, a letter, a recording, a change of job or midnight while a form is open, a lost reply to a transfer or an undo, and a table of 25 and of 26 rows.
- A lot of 3,000 owners, and one with 960 letters and 20 jobs. No call took half a second.

## 2027-01-08, again, of 1889a86
This one looked mostly at the built page in Chromium, and at accounts and settings. It found four more bugs, all on the page. None changes what's saved. The code is as it was, so the three above are still open.

### Bugs, worst first
**1. The "Overview" link does nothing.**
- Input: Rita opens Lots, Filings, a lot or her account, and clicks "Overview" at the top, or at the bottom on a phone.
- Right answer: the overview opens. It's her only list of all her jobs, and of the letters that end soon.
- What happened: the screen stayed as it was, with no message. The link has no address, and each click throws "this link has data that doesn't fit in its address, such as an empty part of its path". Clicking the app's name does get her there.

**2. Read in another time zone, a filing seems to rely on a letter that was withdrawn, or not yet granted.**
- Input: the office is in Sydney, where it's early on January 9. Ann and Cy grant zoning, Rita records the filing, and Ann then withdraws. Ann reads her pages in New York.
- Right answer: dates that agree with one another, or that name their zone. Rule 4 in NOTES.md has a letter say truly when it was granted, and a letter's days and a filing's are the office's. The letter and the record are both made to be printed.
- What happened: her letter says "Withdrawn on Jan 8, 2027, 11:41 AM", and her page lists the filing under "Filed with your letters" as "Filed Jan 9, 2027". Neither names a zone, so it reads as if Rita had filed the day after the withdrawal.
- Likewise, with the office in New York and the reader in Tokyo, the record of a filing "on January 8, 2027" cites a "Letter of Jan 9, 2027, through Jan 8, 2027".

**3. A lot's totals lose their last digits behind the next bar.**
- Input: Ann owns 33.334%, and Bo and Cy 33.333% each. Ann and Bo grant alterations, and Rita opens the lot.
- Right answer: "Behind you today" shows 66667/100000.
- What happened: the bar for "New building" covers the end of it. What's left reads 66667/1000 in a window 1,200 pixels wide, and 66667/100 on a phone. With longer fractions, two totals are printed over each other. "Good to" and "Not enough" are still right.

**4. A table can hide rows, with no sign of it and no way to turn the page.**
- Input: Rita's overview has 26 jobs, and she chooses 10 rows per page. While it's open, one job's last filing is recorded from elsewhere, as from a second tab.
- Right answer: she can reach all 25.
- What happened: it shows 10, and the page buttons, the table's count and "Rows per page" have all gone.

### For the owner to decide
NOTES.md allows each of these. Some are rules that you've already chosen.
1. **Namesakes still look alike wherever their letters are shown.** Two John Smiths own 1/3 and 1/6, and both grant zoning. The lot's Letters tab and "Letters that end soon" each show two rows that read the same. When one withdraws, Rita's mail says only "John Smith has withdrawn". A filing's record gives their shares, but no addresses.
2. **A first owner who is recorded under someone else's address can be spoken for, and nobody is told.** Rita records a new lot with Dora's 2/3 under Cy's address, and its other owner has an account too. No mail goes out. Cy grants a demolition, which then has 2/3. The letter says "I, Dora" and "Granted by Dora", and doesn't show whose account granted it.
3. **Owners go on authorizing an agent who has been disabled.** After an admin disables Rita, Ann's card still says "Rita asks for your letter". Ann grants it, and reads "You authorize Rita".
4. **With no mail settings, "Ask all" still succeeds.** A transfer is refused then, with "This site can't send email yet". But "Ask all" reports everyone as asked, and ends the invitations of those who have never signed in. The requests and new invitations only went once the settings were back.

### Tried, with nothing found
- The other links on an agent's, an owner's and a visitor's screens. Joining, resetting and changing a password, correcting, undoing, dropping and removing, all by the page. Sorting and searching the tables.
- The new-lot form's total in the browser, with denominators at and over 10^15, and with a row removed from the middle.
- Double clicks, two tabs changing one job, a second person signing in on the same browser, Back after signing out, and a demotion or a sale while a screen is open.
- A screen left open over midnight or a restart, a lost reply to a grant, and a withdrawal while offline, which says that it failed.
- An owner's open page is sent nothing when a co-owner grants or declines. The log had no address, password or link in it.
- Forty races of a withdrawal against a recording, and forty of two admins demoting each other.
- ADMIN_EMAIL set to an invited owner's address, a bad TIME_ZONE, DATA_THERE with no data, and a second server on the same data. A data file that's cut short is refused after a clean stop. After a kill, the server logs that it's dropping the torn end, and starts.
- One agent with 2,000 lots and jobs, whose first screen opened in under two seconds, and 400 invitations at once, which all arrived.

Backups and `stet release` weren't tried.
