# Owners' Letters of Authority

A register that tells a permit agent whether enough of a property's owners have authorized a filing, as shares change hands.

The agent records each lot's owners, their exact shares and any sales. Both sides of a sale are mailed, and can read it on their page for the lot. She can undo the latest, if it was a mistake. Owners sign in to grant or withdraw letters, for certain kinds of filing until a date. The agent plans a job of up to six filings, and sees the shares behind each, whether they exceed half, and whom to ask. She asks each owner about the whole job at once, and they can say no to any of it. Once a filing has more than half, she records it, and it keeps that authority for good. NOTES.md has the rules.

## Starting it
It's written in Stet. Its tests and `--watch` need Node 22.15 or later.

    ADMIN_EMAIL=you@example.com ADMIN_PASSWORD=… TIME_ZONE=America/New_York stet run --watch

Open http://127.0.0.1:8081 and sign in as that admin, who is also an agent. Give your name under Your account, and record a lot. Its owners are invited by mail, which `stet run` prints. Admins add other agents under People, and can demote or disable each other. With no settings the server starts too, but has no agent.

    stet prove --thorough && stet test --thorough --scripts
    stet accept    # after a saved type has changed

## What's proved, and what's only tested
Proved of every change that the server can make, and checked again as each is saved:
- Only its owner can grant or withdraw a letter, and only while they own a share. It's never reworded, deleted or restored, and can't be withdrawn once its owner has sold everything, even if they buy back in.
- A new letter has the true moment of granting, and its owner's name, its agent and its property as they stand. That it says just what its owner read and chose is only tested.
- A new lot has no transfers. Its shares then only change by a transfer that stays on record, and exactly as that says. A transfer has the true moment of recording, and its deed isn't dated in the future.
- A transfer that's saved as an undoing is a correction of the one just before it, with the same share and date, from its buyer back to its seller. That one is never itself an undoing, so nothing is undone twice. That it's the one which the agent saw, and that a refused undo changes nothing, are only tested.
- A filing is only recorded by the lot's agent, on its shares as they stand. The letters that it cites are the lot's own, as they're saved, are in force that day for its kind, and cover more than half.
- A new filing has that day's date, its job's title, a kind and day that the job had planned, its agent's name, and the lot's address and count of transfers. It's never changed or removed, whatever becomes of the job.
- Only its owner can give or change a no, or remove it while its job lasts. A new one is from a present owner to the lot's agent, and has the true moment. That it's for a filing on their card, and that it goes with its job, are only tested.
- Only a lot's own agent can change it or its jobs, and so undo a transfer. Once it has had a letter, it keeps its address and isn't removed. Until then, it can be removed with its transfers.

Proved of every change, and not checked again:
- A letter only ever counts for the share of the account that granted it. Once it's been withdrawn, or its owner has sold everything, it never counts again, even if they buy back in or that sale is undone.

Those proofs are about this build's changes. Of rows that another build saved, a start checks what the last one rests on, and each lot is checked as it's read: its shares total one, and each is kept under its own owner.

Proved of the functions that do the sums:
- A lot's first owners get exactly the shares that were entered, and nobody else gets any. They're accepted just when they total one over their common denominator, none is empty and nobody is listed twice. That a common denominator is found whenever there's one of up to 10^15 is only tested.
- A transfer takes exactly its share from the seller and gives it to the buyer. Nobody else's share changes, and they still total one. It's accepted just when it passes something that the seller has to someone else, and needs the lot's present parts cut into no more than 10^15. That a lot is kept in as few parts as can be is only tested.
- After a transfer and its undoing, everyone has the share that they had before. Anyone who owned some throughout still counts as never having left, which is what keeps their letters and noes. That's proved with no other change between the two. That an undo is never refused as too fine, and that a job's totals and advice come back, are only tested.
- Given a lot's letters and a day, the total is that of the present owners who have a letter of their own in force for that kind of filing, each counted once. Exactly half isn't enough. The letters that are fetched are all the lot's own, and include each one that the caller may see. Which day it is in the office is only tested, and so are the total and the "Ready to file" that a screen shows.

Proved of the functions behind a request:
- Given a job's filings and an owner's letters and noes, those picked for a request or a card are just the ones that they haven't declined, and that no letter of theirs covers on its day. Other owners' letters and noes make no difference to which are picked. Fetching the noes, the mail's words and the list on the agent's screen are only tested.
- A transfer never makes an earlier no speak for anyone but its owner, or for them if it had ended. That's proved of one transfer, and that the screens follow it is only tested.

Proved of the function that records a transfer or an undoing:
- Whenever it moves a share, it calls for a mail to the seller and one to the buyer, and for no such mail to anyone else. What they say, that they arrive and that a refused transfer sends none are only tested.

Proved of who can see what:
- The function that picks someone's transfers from a lot gives each one in which they were seller or buyer, whatever they own now, and none in which they weren't. It gives nothing to someone who neither owns a share nor was in a transfer. That the lot is in their list, and that the page gets those transfers without anyone's address, are only tested.
- Whichever letter someone opens, they get the same reply or refusal whether or not a letter exists of which they're neither the owner nor the agent. That covers the one query, and not how long it takes.
- Lots, letters, noes and filings are private rows, and the compiler checks that only the rules, the check at a start and six functions in src/access.stet can look inside one. Those give a lot only to its agent and present owners, its address and their own transfers to a former owner, a letter or a no only to its owner and agent, and a filing only to its agent, with a summary for those whose letters it cites. This doesn't cover jobs, or the indexes of who owns each lot and who ever has, or whose row a letter is, or a no's key, which says who declined which kind. Any query could read those.

Checked on every call:
- No request is saved that names a filing which its owner has declined.
- The one function by which an agent invites someone only invites them as an owner. The compiler checks that no other code gives itself permission over accounts.

Only tested:
- That the other replies keep secrets. Scenes are played twice, varying whether an owner has granted, withdrawn, said no or taken that back, a letter's terms, an email address, a later sale, a request or a filing, and those whom it's kept from have to be sent the same. They include co-owners, a former owner and another agent, and for a no, a buyer and an admin. Timing and mail aren't compared, but mail about a letter is tested to go to just those who can open it, a request's to be the same whatever others have answered, and a transfer's to have no address and nothing of the other side's letters. An owner whose letter backed a filing can still work out that enough of the others did.
- That the server accepts a valid request, and saves what was asked for. Generated histories of sales, letters and filings are compared with plain models for the totals. So are those of sales, undos and letters, for each transfer's mail and invitations, each owner's list of transfers and what each letter's status reads. Histories of requests, noes, undos and changes to a job are too, for its advice, cards and mail, and the filings that its row names.
- That the advice comes true: the suggested owners' letters make each unblocked filing ready, and nobody who's left to ask can rescue a blocked one.
- That data from before there were jobs, or undos, still opens. src/before_jobs/ and src/before_undo/ have some that the last such builds saved.
- How a record is shown and its warning about a late sale, whom to ask, telling namesakes apart, how long a majority lasts, reading a typed share, the mail, the accounts and everything on the page.

## Reading the code
- share/fraction.stet, and ownership, lot, letter, tally, filing, job and decline in src/, are the data and the sums. src/asking.stet says what to ask an owner, and src/support.stet advises the agent.
- src/state.stet has the tables and the rules for every change, and src/access.stet says who may see what. src/tenures.stet proves that a letter never passes on, and src/privacy.stet that opening one gives nothing away.
- The files that src/routes.stet lists have the queries and mutations, and the .tests beside them have the scenes. src/histories.tests follows transfers and letters as each person is told of them, src/job_histories.tests follows a job, and src/undoing.tests has the scenes for an undo.
- site/src/app.stet lists the screens.

The page uses Stet's look, data_table, dialog, tabs, menus, toasts, tooltips, avatar and icons. It leaves out combobox, since each choice is among a few kinds or one lot's owners, and an owner should see every kind, with its meaning, before ticking it.

## Putting it online
Stet's pages are experimental.

For a hosting service, run `stet release --verify --target x86_64-linux-gnu` and then `stet deploy docker`, which adds a Dockerfile and out/backup. Ship everything in out/, and give it these settings. `stet doc DEPLOY BACKUPS` has the rest.
- HOST=0.0.0.0 serves other machines, and PORT is 8080 by default. HOSTS lists the names that people call it by, separated by commas, such as notes.example.com or a router's nas.lan or nas.fritz.box. The server refuses any other, apart from an address or a local name such as localhost.
- STET_BEHIND_PROXY=https says that a proxy in front of it handles TLS. With no proxy, as on a local network, set it to `none`. Passwords and cookies then travel unencrypted.
- DATA is the folder that it saves in, which has to be on a disk that lasts. After the first start, set DATA_THERE=1, so that it won't start empty if that disk is missing. Back it up with `out/backup --from FOLDER --to NEW_FOLDER`, and never with cp.
- ADMIN_EMAIL and ADMIN_PASSWORD add an admin. Use an address that's yours, since its mail can reset the password. If no admin can sign in, a new address adds another.
- TIME_ZONE is the office's, such as America/New_York, and decides when a letter's last day ends. It's UTC until it's first set, and is then remembered.
- SMTP is the mail relay's HOST:PORT, and SMTP_LOGIN is user:password@HOST if it needs a login. MAIL_FROM is the sender's address, and SITE_URL is where a mail's links lead. Owners can't get in without mail, so until it's set up, recording a lot or a transfer is refused. A transfer's mail is tried until the relay takes it, so one to an address that the relay refuses goes on being tried. To try a built server, SMTP=log prints each mail.
