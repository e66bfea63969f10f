# Notes

## Open questions
- Should "Forgot your password?" renew the invitation of someone whose only lot has been removed? They once owned a share, but the register no longer says so, and has nothing to show them. So for now it doesn't, until an agent records another share of theirs.

## Rules that must always hold
1. A lot's shares are exact fractions, and always total one.
2. Shares only change by a recorded transfer, and a recorded transfer is never changed.
3. Only an owner can grant or withdraw their letter. Nobody can do it for them, not even an admin.
4. A letter says truly who granted it, to whom and when. It's never reworded or deleted, and a withdrawal is never undone.
5. A letter never passes to a buyer, or comes back to someone who buys in again.
6. A filing is only recorded while the owners of more than half of the lot have letters in force for its own kind, whatever the rest of its job has. Exactly half isn't enough, and nobody's share counts twice.
7. A recorded filing describes its lot and its letters as they stood, and keeps the authority that it had, whatever is sold or withdrawn later, and whatever becomes of its job.
8. No share moves without both sides being mailed, and being able to read the transfer for as long as the lot is kept. The exception is a former owner whom an admin has disabled, who can't read theirs until they're enabled again. A refused transfer mails nobody.
9. An owner sees only the transfers that they were party to, and nothing in them or their mail gives away another person's email address or letters.
10. Only an owner can give or take back their no. Nobody else but their agent sees it. It never passes to a buyer, or comes back to someone who buys in again.
11. Nobody is asked about a filing that they've declined, and a request gives away nothing of another owner's letters or answers.
12. An undo moves back exactly the share that the mistake moved, once, and nobody else's share changes.
13. Only the lot's agent can undo a transfer. A refused undo changes nothing and mails nobody.
14. Anyone who owns or once owned a share, and was invited as an owner, can get in by their own mail alone, unless they're disabled. Nobody else gains a way in.
15. A letter or a filing's record gives the same dates to every reader.
16. What a mail says about a share is true whenever it arrives.
17. Each person sees and does only this:

| Who | Sees | Does |
|-|-|-|
| A visitor | The sign-in form | Joins or signs in |
| An owner | The lots that they hold a share of, with their co-owners' names and shares. Their own letters and transfers, the requests sent to them, their own noes, and the filings that relied on their letters. Never a co-owner's letters, noes or email address | Grants and withdraws their own letters. Declines a filing, and takes that back |
| A former owner | The lot's address and parcel number, their own letters and transfers, and the filings that relied on those letters. Nothing of who owns it now | Nothing more |
| An agent | All about the lots that she recorded, and nothing about another agent's | Records lots, records and undoes transfers, plans jobs, asks owners and records filings |
| An admin | What an agent does, and the list of accounts | What an agent does. Also invites people, gives roles and disables accounts |

## Other rules
- A share is typed as a fraction or a percentage, and is taken exactly, so three of 33.33% don't total one. Zeros at the end of a percentage's decimals count for nothing. Shares whose common denominator is over 10^15 are refused, and never rounded.
- Every share and total can be read in full on a screen that's 390 pixels wide or more, and a long one breaks after its slash. A bar leaves out a share that its segment has no room for, since the list below has it.
- The new-lot form totals the shares as they're typed, leaving out any that's blank. While one can't be read, it says so and gives no total.
- The agent checks the deeds. The app takes her word for who owns what, and for each owner's email address.
- Recording someone who has no account sends them an invitation.
- Two people are only refused one email address while both would own the same lot. Otherwise they share an account, and each can read and grant the other's letters.
- An agent can't record the same parcel number twice.
- A lot can't move to another agent, since its letters name the first. The new agent records it afresh, and asks for her own letters.
- The lots of an agent who has been demoted or disabled stand still. Their owners still see her requests, can still grant her letters or say no, and aren't told that she has gone. Her letters count again if she's given the role back.
- A transfer is a sale, a gift, an inheritance or a correction, which all work alike. Its share is of the whole lot, and its deed can't be dated in the future. A mistaken one is put right by another, which the agent enters by hand or by undoing it.
- Only a lot's latest transfer can be undone, however old it is, and not if it's itself an undoing. The agent confirms first, and is refused if another has been recorded since her screen showed the button.
- An undo records a correction of the same share, from the buyer back to the seller, with the mistaken deed's date and their names as the lot now has them. It's mailed as any transfer is. The mistake stays in the agent's list and both of theirs, marked "Undone".
- After an undo, the lot has the owners and shares that it had, and each job has the totals and advice that it would have had, except that an undo never brings back a letter or a no that had ended. So a seller who was left with nothing starts afresh, and the agent is told so before she confirms. Whatever was granted, withdrawn or declined meanwhile stands, unless it's from a buyer who is left with nothing.
- An undo is refused while the seller's account is disabled, since it would give them a share, and while the deed's date is in the future, as it can be once the office's time zone has changed.
- A transfer's mail gives the property, the agent, the kind, both names, the share, the deed's date and what its reader held just after it. A buyer who had a letter in force is told that it then spoke for the larger share. The mail is tried until the relay takes it.
- Mail can arrive in any order, so one about a transfer, a letter granted or withdrawn, or a no given or taken back says when that happened, to the second.
- An undo's mail says that it undoes a transfer, and when that one was recorded. If that had left its reader with nothing, it adds that any letters and noes of theirs stay ended.
- An owner's page for a lot lists their own transfers, newest first, with the kind, both names as they were recorded, the share, the deed's date and the office's day of recording.
- An invitation lasts a week. A seller or buyer who has never signed in gets one fresh one with each transfer's mail.
- "Forgot your password?" gives a present or former owner who has never signed in a fresh invitation, which ends the one before. It mails nobody a link within ten minutes of one that they haven't used, counting invitations, and its reply is the same for every address. Anyone else's invitation is only sent again while it lasts.
- A transfer counts from when it's recorded, whatever its deed's date. A filing's record keeps its authority, but warns of any transfer that's recorded after it and dated on or before its day. It ignores a mistake and its undoing if both were recorded after it.
- Every date and time, on screen, in print or in a mail, is in the office's present time zone. A time of day names it, as in "3:00 AM AEDT (Australia/Sydney)".
- A letter counts from when it's granted until the end of its last day, in the office's time zone. It speaks for whatever its owner holds on the day, be that more or less than when they granted it.
- An owner is stopped if their name, the agent's or the property changes as they read a new letter. A change to the job doesn't touch the terms that they were offered.
- An owner can have any number of letters, and each stays on record for good. One that adds nothing to those in force is refused, so to authorize less, they withdraw first.
- Someone who has sold all of their share can't withdraw a letter, even after buying in again, since it has already ended for good. They have to grant a new one.
- A letter reads "Ended by transfer" only if the transfer of the last of its owner's share was recorded on or before its last day, in the office's time zone. If that came later, it reads "Expired".
- A job has a title and one to six planned filings of different kinds, each with its own day. Its agent can retitle or drop it, and add, redate or remove its filings, leaving at least one. A filing can't be added for a day that has passed, or moved to one.
- A job's filings are totalled and recorded each on its own, in any order. Recording takes one off the job, and its kind can then be added again. The job ends with the last, and its link then opens that one's record.
- Nobody has been asked about a filing that's removed or recorded and then added again, so it's off their cards until the agent asks again.
- A plan from before there were jobs is a job of one filing, with the same link and requests.
- A planned filing is totalled for its day, which is today once the planned day has passed. If it has more than half today but won't on its day, it reads "File sooner", and can be recorded now.
- A filing is blocked if the owners whose no stands hold half or more. It then reads "Out of reach", or "File sooner" while it can be recorded today.
- A job reads as its worst filing: "Out of reach", then "Not enough", "File sooner" and "Ready to file". A list has one row for each job, with that, its kinds, its earliest day and its lowest total. A row that reads "Not enough" or "Out of reach" also names any of its filings that can be recorded today. The overview counts jobs by how they read.
- A filing is dated the day that it's recorded, and needs its majority then, so an agent can't reach back past a withdrawal.
- An owner whose letter backed a filing is told so, and so knows that enough of the others did. Among few owners, that can say who.
- An owner is worth asking about each filing that they haven't declined, and that no letter of theirs covers on its day, even if they've withdrawn one. A job's screen lists them largest first, with those filings. Once the job is ready, they're listed as not needed.
- To suggest whom to ask, the app goes down that list, supposing that each one taken agrees. It takes each who would add to an unblocked filing that still lacks more than half on its day.
- While a job isn't ready, "Would be enough" marks anyone who would make it so, by granting all that they're worth asking about.
- Owners with equal shares are listed by name, and then by email address, so that an undo can't change whom to ask.
- A job's screen and the lot's list of transfers show the agent the email address of anyone who has the same name as another person there, whatever its capitals and spaces. The list counts the lot's present owners too.
- An agent's overview warns of each letter that ends within 30 days, unless its owner has renewed it.
- An agent can ask each owner about a job once a day, even if she changes its filings. A request is one mail, which names just the filings that they're worth asking about, whatever other owners have done. With none to name, it's refused. It renews their invitation if they've never signed in.
- "Ask all" asks everyone worth asking who hasn't been asked about the job today, whether or not they're suggested or needed.
- An owner has one card for a job, with the filings that they've been asked about and are still worth asking about. The letter that it offers has those kinds ticked, and ends a month after the latest of their days.
- An owner can decline any of the filings on their card, with an optional reason of up to 300 characters. If one of those chosen isn't on it, none is declined. The job's screen shows the agent who declined what, when and why.
- A no changes no total and ends no letter. While a letter of theirs covers the filing's day, it counts and the no is set aside.
- A no is for that kind in that job alone, and stays if the filing is redated, or is removed or recorded and then added again. It speaks for whatever its owner holds, and ends for good once they've sold everything. Neither they nor the agent sees it after that.
- While the job lasts, an owner sees each no of theirs on their page for the lot, even if its filing has left the job, and can take it back. It's deleted with the job.
- Only an admin can renew an invitation to be an agent or an admin, even for someone who owns a share, or was invited as an owner and then given the role.
- The agent is mailed once when a letter is granted or withdrawn, when an owner declines some filings and when they take back a no, unless she has been demoted or disabled, and an owner is mailed when a filing relies on theirs.
- Until a lot has had a letter, its agent can correct its address and parcel number, or remove it with its transfers and jobs. She can always correct the spelling of an owner's name, which leaves letters and records as they read.
- An account can't be disabled or deleted while it owns a share, even if it's been stolen, so an owner is always able to withdraw. Nor can a disabled one be given a share. So an agent can keep her own account open by recording a share for herself, but an admin can still demote her.
- A former owner's account can't be deleted while the lot is kept, since a new one couldn't read their transfers. An admin can disable it.
- Anyone can join and change their own account's name. They see nothing until an agent records their share.
