# Owners' Letters of Authority

A register that tells a permit agent whether enough of a property's owners have authorized a filing, as shares change hands.

The agent records each lot's owners, their exact shares and any sales. Owners sign in to grant or withdraw letters, for certain kinds of filing until a date. For a planned filing, the agent sees the shares behind her, whether they exceed half, and whom to ask. Once they do, she records it, and it keeps that authority for good. NOTES.md has the rules and the open questions.

## Starting it
It's written in Stet. Its tests and `--watch` need Node 22.15 or later.

    ADMIN_EMAIL=you@example.com ADMIN_PASSWORD=… TIME_ZONE=America/New_York stet run --watch

Open http://127.0.0.1:8081 and sign in as that admin, who is also an agent. Give your name under Your account, and record a lot. Its owners are invited by mail, which `stet run` prints. Admins add other agents under People, and can demote or disable each other. With no settings the server starts too, but has no agent.

    stet prove --thorough && stet test --thorough --scripts
    stet accept    # after a saved type has changed

## What's proved, and what's only tested
Proved of every change that the server can make, and checked again as each is saved:
- Only its owner can grant or withdraw a letter. It's granted by a present owner, and is never reworded, deleted or restored.
- A filing is only recorded by the lot's agent, on its shares as they stand, and the letters that it cites cover more than half.
- A recorded filing is never changed or removed.
- Only a lot's own agent can change it or its plans. Once it has had a letter, it keeps its address and isn't removed.

Proved of the functions that do the sums:
- A transfer that's accepted takes exactly its share from the seller and gives it to the buyer. Nobody else's share changes, and they still total one. Which transfers are accepted is only tested.
- Given a lot's letters and a day, the total is that of the present owners who have a letter of their own in force for that kind of filing, each counted once. Exactly half isn't enough. Finding the letters and the day is only tested.

Checked on every save, and tested, but not proved:
- A new lot's shares total one, and only change by a transfer that stays on record.
- The letters that a filing cites are the lot's own, as they're saved.

Only tested: who can see what, whom to ask, how long a majority lasts, reading a typed share, the mail, the accounts and everything on the page. Lots, letters and filings are private rows, and the compiler checks that only the rules and four functions in src/access.stet can get a reader for one.

## Reading the code
- share/fraction.stet, and ownership, lot, letter, tally and filing in src/, are the data and the sums.
- src/state.stet has the tables and the rules for every change, and src/access.stet says who may see what.
- The files that src/routes.stet lists have the queries and mutations, and the .tests beside them have the scenes.
- site/src/app.stet lists the screens.

The page uses Stet's look, data_table, dialog, tabs, menus, toasts, tooltips, avatar and icons. It leaves out combobox, since each choice is among a few kinds or one lot's owners, and an owner should see every kind, with its meaning, before ticking it.

## Putting it online
Stet's pages are experimental.

For a hosting service, run `stet release --verify --target x86_64-linux-gnu` and then `stet deploy docker`, which adds a Dockerfile and out/backup. Ship everything in out/, and give it these settings. `stet doc DEPLOY BACKUPS` has the rest.
- HOST=0.0.0.0 serves other machines, and PORT is 8080 by default. HOSTS lists the names that people call it by, separated by commas, such as notes.example.com or a router's nas.lan or nas.fritz.box. The server refuses any other, apart from an address or a local name such as localhost.
- STET_BEHIND_PROXY=https says that a proxy in front of it handles TLS. With no proxy, as on a local network, set it to `none`. Passwords and cookies then travel unencrypted.
- DATA is the folder that it saves in, which has to be on a disk that lasts. After the first start, set DATA_THERE=1, so that it won't start empty if that disk is missing. Back it up with `out/backup --from FOLDER --to NEW_FOLDER`, and never with cp.
- ADMIN_EMAIL and ADMIN_PASSWORD add an admin. Use an address that's yours, since its mail can reset the password. If no admin can sign in, a new address adds another.
- TIME_ZONE is the office's, such as America/New_York, and decides when a letter's last day ends. It's UTC until it's first set, and is then remembered.
- SMTP is the mail relay's HOST:PORT, and SMTP_LOGIN is user:password@HOST if it needs a login. MAIL_FROM is the sender's address, and SITE_URL is where a mail's links lead. Owners can't get in without mail, so until it's set up, recording a lot or a transfer is refused. To try a built server, SMTP=log prints each mail.
