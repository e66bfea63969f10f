# Notes

## Open questions
None.

## Rules that must always hold
1. A lot's shares are exact fractions, and always total one.
2. Shares only change by a recorded transfer, and a recorded transfer is never changed.
3. Only an owner can grant or withdraw their letter, or give or take back their no. Nobody can do it for them, not even an admin.
4. A letter says truly who granted it, to whom and when. It's never reworded or deleted, and a withdrawal is never undone.
5. A letter or a no ends for good once its owner has sold everything. It never passes to a buyer, or comes back to someone who buys in again, even by an undo.
6. A filing is only recorded while the owners of more than half of the lot have letters in force for its own kind, whatever the rest of its job has. Exactly half isn't enough, and nobody's share counts twice.
7. A recorded filing describes its lot and its letters as they stood, and keeps the authority that it had, whatever is sold or withdrawn later, and whatever becomes of its job.
8. No share moves without both sides being mailed, and being able to read the transfer for as long as the lot is kept. The exception is a former owner whom an admin has disabled, who can't read theirs until they're enabled again. What a mail says about a share is true whenever it arrives.
9. Only the lot's agent can undo a transfer. An undo moves back exactly the share that the mistake moved, once, and nobody else's share changes. A refused transfer or undo changes nothing and mails nobody.
10. Nobody is asked about a filing that they've declined.
11. Anyone who owns or once owned a share of a lot that's still kept, and was invited as an owner, can get in by their own mail alone, unless they're disabled. Nobody else gains a way in.
12. A letter or a filing's record gives the same dates to every reader.
13. Each person sees and does only what this table says. A no is seen only by its owner and their agent. No transfer or request, or the mail about one, gives away another person's email address, letters or noes.

| Who | Sees | Does |
|-|-|-|
| A visitor | The sign-in form | Joins or signs in |
| An owner | The lots that they hold a share of, with their co-owners' names and shares. Their own letters and noes, the transfers that they were party to, the requests sent to them, and the filings that relied on their letters. Never a co-owner's letters, noes or email address | Grants and withdraws their own letters. Declines a filing, and takes that back |
| A former owner | The lot's address and parcel number, their own letters and transfers, and the filings that relied on those letters. Nothing of who owns it now | Nothing more |
| An agent | All about the lots that she recorded, and nothing about another agent's | Records lots, records and undoes transfers, plans jobs, asks owners and records filings |
| An admin | What an agent does, and the list of accounts | What an agent does. Also invites people, gives roles and disables accounts |

## Other rules

### Lots and shares
- An agent can't give two of her lots one parcel number, whatever its capitals or the spaces around it. Numbers that differ in their inner spaces count as different. Another agent can record the same parcel.
- Until a lot has had a letter, its agent can correct its address and parcel number, or remove it with its transfers and jobs. She can always correct the spelling of an owner's name, which leaves letters and records as they read.
- The new-lot form totals the shares as they're typed, leaving out any that's blank. While one can't be read, it says so and gives no total. Zeros at the end of a percentage's decimals count for nothing.
- Every share and total can be read in full on a screen that's 390 pixels wide or more, and a long one breaks after its slash. A bar leaves out a share that its segment has no room for, since the list below has it.
- Two people are only refused one email address while both would own the same lot. Otherwise they share an account, and each can read and grant the other's letters.
- Owners with equal shares are listed by name, and then by email address, so that an undo can't change whom to ask.
- A job's screen and the lot's list of transfers show the agent the email address of anyone who has the same name as another person there, whatever its capitals and spaces. The list counts the lot's present owners too.

### Transfers
- A transfer is a sale, a gift, an inheritance or a correction, which all work alike. Its share is of the whole lot. Its deed can't be dated in the future, and it counts from when it's recorded, whatever that date.
- An owner's page for a lot lists their own transfers, newest first, with the kind, both names as they were recorded, the share, the deed's date and the day of recording.
- A mistaken transfer is put right by another, which the agent enters by hand or by undoing it. Only a lot's latest can be undone, however old it is, and not if it's itself an undoing. She confirms first, and is warned if the seller was left with nothing. She's refused if another has been recorded since her screen showed the button, while the seller's account is disabled, or while the deed's date is in the future, as it can be once the office's time zone has changed.
- An undo records a correction of the same share, from the buyer back to the seller, with the mistaken deed's date and their names as the lot now has them. The mistake stays in all three lists, marked "Undone". Each job then has the totals and advice that it would have had, apart from the letters and noes that rule 5 has ended. Whatever else was granted, withdrawn or declined meanwhile stands.

### Letters
- A letter counts from when it's granted until the end of its last day. It speaks for whatever its owner holds on the day, be that more or less than when they granted it.
- An owner is stopped if their name, the agent's or the property changes as they read a new letter. A change to the job doesn't touch the terms that they were offered.
- An owner can have any number of letters. One that adds nothing to those in force is refused, so to authorize less, they withdraw first.
- Once its owner has sold everything, a letter can't be withdrawn, even if they buy in again. It reads "Ended by transfer" if that sale was recorded on or before its last day, and otherwise "Expired".
- An agent's overview warns of each letter that ends within 30 days, unless its owner has renewed it for all of its kinds.

### Jobs and filings
- A job has a title and one to six planned filings of different kinds, each with its own day. Its agent can retitle or drop it, and add, redate or remove its filings, leaving at least one. A filing can't be added for a day that has passed, or moved to one.
- A job's filings are totalled and recorded each on its own, in any order. Recording takes one off the job, and its kind can then be added again. The job ends with the last, and its link then opens that one's record.
- A planned filing is totalled for its day, which is today once the planned day has passed. If it has more than half today but won't on its day, it reads "File sooner", and can be recorded now. It's blocked if the owners whose no stands hold half or more, and then reads "Out of reach" unless it can be recorded today.
- A job reads as its worst filing: "Out of reach", then "Not enough", "File sooner" and "Ready to file". A list has one row for each job, with that, its kinds, its earliest day and its lowest total. A row that reads "Not enough" or "Out of reach" also names any of its filings that can be recorded today. The overview counts jobs by how they read.
- A filing is dated the day that it's recorded, and needs its majority then, so an agent can't reach back past a withdrawal.
- A filing's record warns of any transfer that's recorded after it and dated on or before its day. It ignores a mistake and its undoing if both were recorded after it.

### Asking, and noes
- An owner is worth asking about each filing that they haven't declined, and that no letter of theirs covers on its day, even if they've withdrawn one. A job's screen lists them largest first, with those filings. Once the job is ready, they're listed as not needed.
- To suggest whom to ask, the app goes down that list, supposing that each one taken agrees. It takes each who would add to an unblocked filing that still lacks more than half on its day. While a job isn't ready, "Would be enough" marks anyone who would make it so, by granting all that they're worth asking about.
- An agent can ask each owner about a job once a day, even if she changes its filings. A request is one mail, which names just the filings that they're worth asking about, whatever other owners have done. With none to name, it's refused. "Ask all" asks everyone who can be asked, whether or not they're suggested or needed.
- An owner has one card for a job, with the filings that they've been asked about and are still worth asking about. One that's removed or recorded and then added again is off it until the agent asks again. The letter that the card offers has its kinds ticked, and ends a month after the latest of their days.
- An owner can decline any of the filings on their card, with an optional reason of up to 300 characters. If one of those chosen isn't on it, none is declined. The job's screen shows the agent who declined what, when and why. The owner sees each no on their page for the lot, and can take it back.
- A no is for that kind in that job alone, and speaks for whatever its owner holds. It changes no total and ends no letter, and is set aside while a letter of theirs covers the filing's day. It stays if the filing is redated, removed, recorded or added again. Nobody sees it once its owner has sold everything, and it's deleted with the job.

### Mail
- Both sides are mailed about a transfer or an undo. The agent is mailed once when a letter is granted or withdrawn, when an owner declines some filings and when they take back a no, unless she has been demoted or disabled. Mail can arrive in any order, so each of these says when it happened, to the second. An owner is also mailed when a filing relies on their letter.
- A transfer's mail gives the property, the agent, the kind, both names, the share, the deed's date and what its reader held just after it. A buyer who had a letter in force is told that it then spoke for the larger share. An undo's also says when the transfer that it undoes was recorded, and, if that had left its reader with nothing, that their letters and noes stay ended.

### Accounts and invitations
- Anyone can join and change their own account's name. They see nothing until an agent records their share.
- Someone with no account is invited when their share is recorded. An invitation lasts a week. An owner who has never signed in gets one fresh one, which ends the one before, with each transfer of theirs and each request. Only an admin can renew an invitation to be an agent or an admin, even for someone who owns a share, or was invited as an owner and then given the role.
- "Forgot your password?" gives a fresh invitation to those in rule 11 who have never signed in, and so not to someone whose only lot has been removed. Anyone else's is only sent again while it lasts. The form mails nobody a link within ten minutes of one that they haven't used, counting invitations, and its reply is the same for every address. Its link for someone who has a password lasts an hour.
- An account can't be disabled or deleted while it owns a share, even if it's been stolen, so an owner is always able to withdraw. Nor can a disabled one be given a share. So an agent can keep her own account open by recording a share for herself, but an admin can still demote her. A former owner's account can be disabled, but can't be deleted while the lot is kept, since a new one couldn't read their transfers.
- The lots of an agent who has been demoted or disabled stand still. Her letters count again if she's given the role back.

### Dates
- A time of day names the office's time zone, as in "3:00 AM AEDT (Australia/Sydney)".
