# Owners' Letters of Authority

A register that tells a permit agent whether enough of a property's owners have authorized a filing, as shares change hands.

The agent records each lot's owners, their exact shares and any sales. Both sides of a sale are mailed, and can read it on their page for the lot. She can undo the latest, if it was a mistake. Owners sign in to grant or withdraw letters, for certain kinds of filing until a date. The agent plans a job of up to six filings, and sees the shares behind each, whether they exceed half, and whom to ask. She asks each owner about the whole job at once, and they can say no to any of it. Once a filing has more than half, she records it, and it keeps that authority for good. NOTES.md has the rules.

## Starting it
It's written in Stet. Its tests and `--watch` need Node 22.15 or later, and the tests of layout need Chromium.

    ADMIN_EMAIL=you@example.com ADMIN_PASSWORD=… TIME_ZONE=America/New_York stet run --watch

Open http://127.0.0.1:8081 and sign in as that admin, who is also an agent. Give your name under Your account, and record a lot. Its owners are invited by mail, which `stet run` prints. One who misses the invitation gets another from "Forgot your password?". Admins add other agents under People, and can demote or disable each other. With no settings the server starts too, but has no agent.

    stet prove --thorough && stet test --thorough --scripts
    stet accept    # after a saved type has changed

## What's proved, and what's only tested
The proofs rely on three things that are only tested: who is signed in, which day it is in the office, and reading what's typed into a form. What a screen or a mail says is only tested too, including a total or "Ready to file". So is that the server accepts a valid change, even a withdrawal.

Proved of every change that the server can make, and checked again as each is saved:
- Only its owner can grant or withdraw a letter, and only while they own a share. It's never reworded, deleted or restored. It can't be withdrawn once its owner has sold everything, even if they buy back in.
- A new letter has the true moment of granting, and its owner's name, its agent and its property as they stand. That it says just what its owner read and chose is only tested.
- A new lot has no transfers. Its shares then only change by a transfer that stays on record, and exactly as that says. A transfer has the true moment of recording, and its deed isn't dated in the future.
- A transfer that's saved as an undo is a correction of the one just before it, with the same share and date, from its buyer back to its seller. An undo can't itself be undone. That it undoes the transfer which the agent saw, and that a refused undo changes nothing, are only tested.
- A filing is only recorded by the lot's agent, on its shares as they stand. The letters that it cites are the lot's own, are in force that day for its kind, and cover more than half.
- A new filing is dated that day, is one that its job had planned, and has its agent's name and the lot's address as they stand. It's never changed or removed, whatever becomes of the job.
- Only its owner can give or change a no, or remove it while its job lasts. A new one is from a present owner to the lot's agent, and has the true moment. That it's for a filing on their card, and that it's deleted with its job, are only tested.
- Only a lot's own agent can change it or its jobs, or undo a transfer. A demoted agent can't change her lots, but it isn't proved that she can't plan a job or record a filing.
- Once a lot has had a letter, it keeps its address and isn't removed. Until then, it can be removed with its transfers.

Proved of every change, and not checked again:
- A letter only ever counts for the share of the account that granted it. Once it's been withdrawn, or its owner has sold everything, it never counts again, even if they buy back in or that sale is undone.

Those proofs don't cover what another release saved. Of that data, the server checks that each lot's shares total one, that each share is kept under its own owner, and that no letter could pass to a buyer or come back.

Proved of the functions that do the sums:
- A lot's first owners get exactly the shares that they're given, and nobody else gets any. The shares have to total one, with none empty and nobody listed twice. Shares like that are only refused if no common denominator is found. That one is found whenever there's one of up to 10^15 is only tested.
- A transfer takes exactly its share from the seller and gives it to the buyer. Nobody else's share changes, and they still total one. The sums allow any share that the seller has to pass to anyone else, unless the lot's present parts would have to be cut into more than 10^15. That a lot is kept in as few parts as can be is only tested.
- After a transfer and its undo, with no other change between them, everyone has the share that they had before. Anyone who owned some throughout keeps their letters and noes. A seller who was left with nothing loses theirs. That an undo is never refused as too fine, and that a job's totals and advice otherwise come back, are only tested.
- A filing's total is the shares of the present owners who have a letter of their own in force that day for its kind, each counted once. Exactly half isn't enough. Fetching a lot's letters misses none that the caller may see, and adds none of another lot's.

Proved of how a request's filings are picked. That a request, a card and the agent's list follow that choice is only tested:
- An owner is worth asking about just those filings that they haven't declined, and that no letter of theirs covers on the day. Other owners' letters and noes make no difference to that.
- A transfer never passes a no to a buyer, or brings back one that had ended. That's proved of a single transfer, and only tested of longer histories.

Proved of the function that records a transfer or an undo:
- Whenever it moves a share, it asks for a mail to the seller and one to the buyer, and for no such mail to anyone else. That they're then queued and sent, and that a refused transfer sends none, are only tested.

Proved of who can see what:
- The function that picks someone's transfers from a lot gives just those in which they were seller or buyer, whatever they own now. It gives nothing to someone who neither owns a share nor was in a transfer.
- Someone who is neither a letter's owner nor its agent can't tell that it exists by trying to open it, or any other letter. That covers the reply to opening a letter, and not other screens or how long it takes.
- Queries and mutations can only look inside a lot, a letter, a no or a filing through six functions in src/access.stet. Those give a letter or a no only to its owner and agent. They give a filing only to its agent, with a summary for those whose letters it cites. They give a whole lot only to its agent and present owners.

What a reply or a mail then passes on is only tested. In particular, the code that answers a present owner holds the whole lot, so it's only tested that they're never shown a co-owner's email address or other people's transfers. It's also only tested that nobody else is shown a job, who owns or once owned a lot, who has granted a letter, or who has declined which kind, since any query could read those.

Checked on every call:
- An owner is never saved as newly asked about a filing while their no to it stands. That the request's mail leaves it out too is only tested.
- An agent's invitation, or one that "Forgot your password?" renews, only ever invites someone as an owner. The compiler checks that no other code gives itself permission over accounts.

Checked by the compiler:
- The page's own code calls none of the `locale` functions that go by the reader's time zone. That the days and times which it's sent are the office's is only tested.

Only tested:
- That the other replies keep secrets. Scenes are played twice, varying whether an owner has granted, withdrawn, said no or taken that back, a letter's terms, an email address, a later sale, a request or a filing, and those whom it's kept from have to be sent the same. They include co-owners, a former owner and another agent, and for a no, a buyer and an admin. Timing and mail aren't compared, but mail about a letter is tested to go to just those who can open it, a request's to be the same whatever others have answered, and a transfer's to have no address and nothing of the other side's letters. An owner whose letter backed a filing can still work out that enough of the others did.
- That the server accepts a valid request, and saves what was asked for. Generated histories of sales, letters and filings are compared with plain models for the totals. So are those of sales, undos and letters, for each transfer's mail and invitations, each owner's list of transfers and what each letter's status reads. Histories of requests, noes, undos and changes to a job are too, for its advice, cards and mail, and the filings that its row names.
- That a present or former owner can get in by their mail alone, that nobody else gains a way in, and that the form mails at most one link in ten minutes. Generated histories of an account are compared with a plain model. The form's replies are compared, but not how long they take.
- That each mail about a transfer, a letter or a no says when it happened and what was true then, in generated histories with mail outages.
- That the screens which show a lot read the same in two time zones that are 25 hours apart, and that their links lead somewhere. No share on them is cut off, at four widths from 390 to 1,200 pixels, in Chromium.
- That the advice comes true: the suggested owners' letters make each unblocked filing ready, and nobody who's left to ask can rescue a blocked one.
- That data from before there were jobs, or undos, still opens. src/before_jobs/ and src/before_undo/ have some that the last such builds saved.
- How a record is shown and its warning about a late sale, whom to ask, telling namesakes apart, how long a majority lasts, reading a typed share, the mail, the accounts and everything on the page.

## Reading the code
- share/fraction.stet, and ownership, lot, letter, tally, filing, job and decline in src/, are the data and the sums. src/asking.stet says what to ask an owner, and src/support.stet advises the agent.
- src/state.stet has the tables and the rules for every change, and src/access.stet says who may see what. src/tenures.stet proves that a letter never passes on, and src/privacy.stet that opening one gives nothing away.
- The files that src/routes.stet lists have the queries and mutations, and the .tests beside them have the scenes. src/histories.tests follows transfers and letters as each person is told of them, src/job_histories.tests follows a job, and src/undoing.tests has the scenes for an undo. ways_in, late_mail, time_zones, navigation and long_shares in src/ each test one rule across the app.
- site/src/app.stet lists the screens.

The page uses Stet's look, data_table, dialog, tabs, menus, toasts, tooltips, avatar and icons. It leaves out combobox, since each choice is among a few kinds or one lot's owners, and an owner should see every kind, with its meaning, before ticking it.

## Putting it online
Stet's pages are experimental.

For a hosting service, run `stet release --verify --target x86_64-linux-gnu` and then `stet deploy docker`, which adds a Dockerfile and out/backup. Ship everything in out/, and give it these settings. `stet doc DEPLOY BACKUPS` has the rest.
- HOST=0.0.0.0 serves other machines, and PORT is 8080 by default. HOSTS lists the names that people call it by, separated by commas, such as notes.example.com or a router's nas.lan or nas.fritz.box. The server refuses any other, apart from an address or a local name such as localhost.
- STET_BEHIND_PROXY=https says that a proxy in front of it handles TLS. With no proxy, as on a local network, set it to `none`. Passwords and cookies then travel unencrypted.
- DATA is the folder that it saves in, which has to be on a disk that lasts. After the first start, set DATA_THERE=1, so that it won't start empty if that disk is missing. Back it up with `out/backup --from FOLDER --to NEW_FOLDER`, and never with cp.
- ADMIN_EMAIL and ADMIN_PASSWORD add an admin. Use an address that's yours, since its mail can reset the password. If no admin can sign in, a new address adds another.
- TIME_ZONE is the office's, such as America/New_York, and decides when a letter's last day ends. Every date and time is shown in it, wherever it's read. It's UTC until it's first set, and is then remembered. If you change it, the moments of granting, withdrawing, declining and transferring are all shown in the new zone, but days that were saved stay as they are: a filing's, a deed's and a letter's last. So an older filing can then seem to be from the day before its letter was granted, or the day after it was withdrawn.
- SMTP is the mail relay's HOST:PORT, and SMTP_LOGIN is user:password@HOST if it needs a login. MAIL_FROM is the sender's address, and SITE_URL is where a mail's links lead. Owners can't get in without mail, so until it's set up, recording a lot or a transfer is refused. A transfer's mail is tried until the relay takes it, so one to an address that the relay refuses goes on being tried. To try a built server, SMTP=log prints each mail.
