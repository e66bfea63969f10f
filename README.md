# Owners' Letters of Authority

This is a web app for a permit agent, who files building paperwork for properties that have several owners. It tells her whether enough of the owners have authorized a filing, even as their shares change hands.

The agent records each lot's owners, their exact shares and any sales. She plans a job of up to six filings, and the app shows how much of the lot is behind each one, and whom to ask. Owners sign in to grant or withdraw letters, which authorize certain kinds of filing until a date, or to say no. Once the owners of more than half of the lot are behind a filing, she records it, and it keeps that authority whatever is sold or withdrawn later. NOTES.md has the rules in full.

## Trying it
The app is written in Stet. Run this in the project's folder, and wait for it to print `ready 8080`.

    ADMIN_EMAIL=rita@example.com ADMIN_PASSWORD=try-it-at-home TIME_ZONE=America/New_York stet run

It saves its data in data/, and prints each mail instead of sending it.

1. **Sign in as the agent.** Open http://127.0.0.1:8080, and sign in with `rita@example.com` and `try-it-at-home`. This first account is an admin, who is also an agent. Choose "Your account" from the menu at the top right, change the name to `Rita`, and click "Save name".
2. **Record a lot.** Click "Overview", and then "Record a lot". Enter the address `12 Mill Lane` and the parcel number `40-7`. Its owners are `Ann`, at `ann@example.com`, with `2/3`, and `Bo`, at `bo@example.com`, with `1/3`. Click "Record lot".
3. **Plan a job.** Click "Plan a job", enter `Rear extension` as the work, and click "Plan job". The job has one filing, an alteration for today, which reads "Not enough". Click "Ask all".
4. **Sign in as an owner.** In the terminal, find the latest mail to ann@example.com that has a link with `/reset#` in it. Open that link in a private window, so that Rita stays signed in. Enter the password `anns-own-password`, click "Set password" and then "Sign in with it", and sign in as Ann.
5. **Grant a letter.** Ann's first screen has Rita's request. Click "Review the letter", and then "Grant letter".
6. **Record the filing.** In Rita's window, the job now has 2/3 and reads "Ready to file". Click "Record as filed", and then "Record filing". The record that opens shows that it rests on Ann's letter.

An admin adds other agents under "People", and can demote or disable anyone else, even another admin. An owner who misses their invitation gets another from "Forgot your password?".

## What's proved, and what's only tested

### Proved
These hold for every change that the server can make:
- A lot's shares total one. They only change by a recorded transfer, and exactly as it says. An undo reverses just the transfer before it, once.
- Only its owner can grant or withdraw a letter, or give or take back a no while its job lasts. A letter is never reworded or deleted.
- A letter only counts for the share of the account that granted it. Once it's withdrawn, or its owner has sold everything, it never counts again.
- A filing is only recorded by the lot's agent, under that day's date, on the shares as they stand. The letters that it cites are the lot's own, are in force for its kind, and cover more than half. It's never changed or removed.
- Only a lot's own agent can change the lot or its jobs. Once it has had a letter, it keeps its address and isn't removed.

These hold for the functions that work out the answers:
- A filing's total is the shares of the present owners who have a letter in force for its kind and day, each counted once. Exactly half isn't enough.
- An owner is worth asking about just the filings that they haven't declined, and that no letter of theirs covers.
- No single transfer passes a no to a buyer, or brings back one that had ended.
- Recording a transfer asks for a mail to the seller and one to the buyer.
- A letter or a no is only fetched for its owner or their agent, and a whole lot for its agent or a present owner. The list of someone's transfers has just those in which they were seller or buyer.
- The reply to opening a letter doesn't tell anyone but its owner and its agent whether it exists.

### Checked, though not proved
Two rules are checked on every call: an owner is never saved as newly asked about a filing while their no to it stands, and only an admin can invite someone as more than an owner. At each start, the server checks that saved shares total one, and that no saved letter could pass to a buyer or come back. The proofs don't cover what another release saved.

### Only tested
- The proofs take for granted who is signed in, which day it is in the office, and how a form is read.
- They don't show that a valid request is accepted, even a withdrawal, or that what's saved is what was asked for. Generated histories of sales, undos, letters, requests, noes and filings are compared with plain models for that.
- What a screen or a mail says is only tested, including a total, "Ready to file" and whom to ask. So is that mail is sent.
- So is that a reply passes on no secret, such as a co-owner's address, letter or no. Scenes are played twice with one secret changed, and outsiders have to be sent the same. Timing isn't compared.
- So are the accounts and invitations, that a demoted agent can't plan or record a filing, and that older data still opens.
- Screens are compared across time zones, and their layout is measured in Chromium alone.

## Limits

### What can be entered
- The app takes the agent's word for who owns what, and for each owner's email address. If she records a first owner under someone else's address, that person can grant letters in the owner's name. The letter doesn't show whose account granted it, and nobody is mailed if that account already existed.
- A share has to be a fraction such as "1/3" or a percentage such as "12.5%", so "33 1/3%" and "0.5" are refused. It's taken exactly, so three of 33.33% don't total one. Shares whose common denominator is over 10^15 are refused, and never rounded.
- A deed may be dated before its seller acquired the share.
- One parcel can be recorded twice if its number is typed with different inner spaces. The two lots then look alike, but a sale on one leaves the seller's letter counting on the other.
- A lot can't move to another agent, since its letters name the first. The new agent has to record it afresh, and ask for her own letters.

### What can mislead
- Undoing the sale of someone's whole share doesn't bring back their letters or noes. So an agent can clear a no with a sale and an undo, though the owner is mailed about both.
- A filing that only had its majority through a mistaken transfer keeps that total once the mistake is undone. Its record warns of a late transfer, but the agent's lists and the owner's page have no mark.
- Two owners with one name look alike in a lot's letters, in "Letters that end soon", in the mail about a letter and in a filing's record.
- Owners aren't told that their agent has been demoted or disabled. They still see her requests, and can still grant her letters or say no.
- An owner whose letter backed a filing is told so, and so knows that enough of the others did. Among few owners, that can say who.
- If a table is showing 10 rows to a page and shrinks to 25 rows or fewer, its page buttons go, which hides the other rows until it's reloaded.

### Mail
- Nobody tells the agent that the relay has refused a mail. A transfer's is tried until the relay takes it, but a request or any other notice is given up at a refusal, or after three days.
- Without the mail settings, "Ask" and "Ask all" still succeed, and end the invitations of owners who have never signed in. The requests and the new invitations wait until the settings are back.

## Working on it
`stet run --watch` rebuilds the app as you edit it, and serves it at http://127.0.0.1:8081. That and the tests need Node 22.15 or later, and the tests of layout need Chromium.

    stet prove --thorough && stet test --thorough --scripts
    stet accept    # after a saved type has changed

- The data and the sums are in share/fraction.stet, and in ownership, lot, letter, tally, filing, job and decline in src/. src/asking.stet says what to ask an owner, and src/support.stet advises the agent.
- src/state.stet has the tables, and with src/allowed_changes.stet the rules for every change. src/access.stet says who may see what. src/tenures.stet proves that a letter never passes on, and src/privacy.stet that opening one gives nothing away.
- The files that src/routes.stet lists have the queries and mutations.
- src/invitations.stet says who is mailed a link, and when. src/office_time.stet has the office's clock. src/notices.stet queues and delivers the mail about what others have done, and src/transfer_mail.stet words a transfer's.
- A file's tests are beside it, and src/helpers.tests has what they share. transfer_histories, job_histories, ways_in and late_mail compare generated histories with plain models, as filings.tests does too. undoing, old_data, time_zones, navigation and long_shares each test one thing across the app.
- site/src/app.stet lists the screens. The page's other files have their parts, and no screen imports another.

The page uses Stet's look, data_table, dialog, tabs, menus, toasts, tooltips, avatar and icons. It leaves out combobox, since each choice is among a few kinds or one lot's owners, and an owner should see every kind, with its meaning, before ticking it.

## Putting it online
Stet's pages are experimental.

For a hosting service, run `stet release --verify --target x86_64-linux-gnu` and then `stet deploy docker`, which adds a Dockerfile and out/backup. Ship everything in out/, and give it these settings. `stet doc DEPLOY BACKUPS` has the rest.
- HOST=0.0.0.0 serves other machines, and PORT is 8080 by default. HOSTS lists the names that people call it by, separated by commas, such as notes.example.com or a router's nas.lan or nas.fritz.box. The server refuses any other, apart from an address or a local name such as localhost.
- STET_BEHIND_PROXY=https says that a proxy in front of it handles TLS. With no proxy, as on a local network, set it to `none`. Passwords and cookies then travel unencrypted.
- DATA is the folder that it saves in, which has to be on a disk that lasts. After the first start, set DATA_THERE=1, so that it won't start empty if that disk is missing. Back it up with `out/backup --from FOLDER --to NEW_FOLDER`, and never with cp.
- ADMIN_EMAIL and ADMIN_PASSWORD add an admin. Use an address that's yours, since its mail can reset the password. If no admin can sign in, a new address adds another.
- TIME_ZONE is the office's, such as America/New_York, and decides when a letter's last day ends. Every date and time is shown in it, wherever it's read. It's UTC until it's first set, and is then remembered. If you change it, the moments of granting, withdrawing, declining and transferring are all shown in the new zone, but days that were saved stay as they are: a filing's, a deed's and a letter's last. So an older filing can then seem to be from the day before its letter was granted, or the day after it was withdrawn.
- SMTP is the mail relay's HOST:PORT, and SMTP_LOGIN is user:password@HOST if it needs a login. MAIL_FROM is the sender's address, and SITE_URL is where a mail's links lead. Owners can't get in without mail, so until it's set up, recording a lot or a transfer is refused. A transfer's mail is tried until the relay takes it, so one to an address that the relay refuses goes on being tried. To try a built server, SMTP=log prints each mail.
