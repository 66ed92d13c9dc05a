# While You're on Our Street

This is a web app for odd jobs. Neighbors add small tasks to a visit that someone has already arranged, and share the call-out fee, which is the helper's charge for showing up.

A household posts a job. Helpers quote a price and the minutes they need, and offer a visit with a time, a length and a call-out fee. Accepting a quote creates the visit, and the neighbors whose quoted jobs fit its spare time are told that they can join. The helper chooses the order of the round, and each household is shown when to expect them. The helper can also propose another time, and the visit moves with the households that say yes. Afterward the helper records what was done and who has paid. No money moves through the app.

## Try it
You need Stet, and Node 22.15 or later. The app starts with no settings and no data.

    stet run --watch

Open http://127.0.0.1:8081 once that has printed it. The server prints its mail in the terminal instead of sending it. You'll play three people in turn, and "Sign out" is in the menu at the top right.

1. Press "Create an account". Enter `ann@example.com`, the name `Ann` and the password `a-password`, and press "Join". Copy the code from the terminal, and press "Join" again.
2. Press "I need a hand". Enter the street `Elm Street`, the town `Millbrook`, the household name `Ann's house` and the number `12`, and press "Join the street".
3. Under "Our jobs", press "Post a job", enter `Gate`, and press "Post it". Sign out.
4. Do those three steps again as `Bo`, with `bo@example.com`, `Bo's house`, the number `14` and the job `Tap`.
5. Create an account for `Sam`, with `sam@example.com`. Press "I do odd jobs", and then "Start helping".
6. Open "Gate". Enter a price of `30` and `30` minutes needed. Offer to arrive tomorrow at 10:00 AM and stay `120` minutes, for a call-out fee of `40`. Press "Send quote".
7. Open "Tap", where that visit is already filled in. Enter a price of `15` and `15` minutes needed, and press "Send quote". Sign out.
8. Sign in as Ann, and open "Gate" under "Our jobs". Press "Book a visit", and then "Confirm". Her bill is **$70.00**, which is $30.00 for the gate and the whole fee of $40.00. Sign out.
9. Sign in as Bo, and open "Tap" under "Our jobs". Press "Join the visit", and then "Confirm". His bill is **$35.00**, which is $15.00 for the tap and $20.00 of the fee. Sign out.
10. Sign in as Ann, and open "Bills". Hers has fallen to **$50.00**, and she has saved $20.00 by sharing.

`stet test` runs the tests, one of which plays this example, and `stet prove` proves the claims.

## What is proved
A rule that's proved holds for every input. The proofs are about what the server replies and saves, in calls that don't panic, and they trust Stet's store and its sign-in. This section has only what's proved. The next two have what's checked as the server runs and what's only tested, including the helpers that some of these proofs rely on.

### Shares and bills
These claims are in share/money.stet, and in visit.stet, bills.stet and ledger.stet in src/.
- A visit's shares add up to exactly its fee. They differ by a cent at most, and the households that joined earlier pay the odd cents.
- A household that joins never raises a share, and lowers every share unless the fee is tiny. $1.21 is enough for up to eleven households.
- A visit has room for a job exactly when its minutes fit in what's left. Taking a job off frees its minutes, and leaves the other jobs and the order of joining alone. A household goes with its last job.
- A bill is the household's share plus the agreed price of each job, less those that weren't done, and its lines add up to that. It's never more than calling the helper out alone would have cost.
- A visit's helper gets all of its bills, and a household gets just its own.
- Each row in the lists of spending and earnings is the user's own, has its bill's share and total, and is shown as paid just when it is. A household's list misses none of its visits on its street.

### Which jobs fit
These are proved against one definition, in src/fitting.stet.
- The street and a visit show a job as fitting exactly when booking would put it on that visit. A job's page shows each quote with its saved price and minutes, and just the choices that booking would take. That's for the same data and time, so a neighbor can still get there first.
- Booking adds the share that was shown to the bill, or no share if the household is already on the visit. If things have changed meanwhile, it adds no more than the resident agreed to, or they're refused. The share can still rise later, if neighbors leave.
- No new visit is shown or booked over a time that's held by a proposal. Nobody is put on a visit at any time but the one that they confirmed, or on one with a proposal that their choice didn't name.
- A resident's street has every visit that's coming to it, and no other street's. There and on its own page, a visit has the right time, length, fee, free minutes and open proposal.

### Who may change what
These are proved of every call that changes saved data, in src/rules.stet and visit_rules.stet.
- A job is booked only by its household, on its own street, before the visit starts, and at the price and minutes that the helper quoted.
- A visit begins with a time, length and fee that its helper offered. Its helper, street, length and fee never change, and its time changes only by a move.
- Unless the whole visit is called off, a job comes off it only before the start. Its household may take it off, and so may staff once all its residents are disabled. It also comes off if the helper moves the visit and its household hasn't said yes.
- A visit is called off only by its helper, by staff, or by a household that marks a job not done. For staff, that has to be before the start, with the helper disabled. For a household, it has to be after the end, with every other job marked not done by its own household.
- Once a visit has started, its households and their shares stay as they are, unless it's called off.
- Only the helper marks a job done or not done, from the start, or its household, from the end. That outcome is saved as that side's, and is never changed.
- Marking a job calls the visit off if every job is then marked not done by its own household, and no bill is paid. Marking one done never does.
- Only the helper marks a bill paid or unpaid, and paid only once all its jobs have an outcome. A visit with a paid bill or a job that's done is never called off.
- Only a household changes its details while anyone lives there, or posts, edits or removes its jobs. A job is edited or removed only while it's open, and then loses its quotes. But once all its residents are disabled, staff may remove a job and its quotes, open or not.
- Disabling a household's last resident leaves it no jobs but those on visits that have started. That claim is in src/people.stet.
- Only a helper sets their profile and their quotes, except that moving a visit may end their offers that overlap its old time. Only they, the job's household or staff remove a quote. A helper can't quote for their own household, or move into one and keep a quote for it.
- People move only themselves in, and into an existing household only if it has made an invitation. Only its residents move someone out. Its invitation ends when one of them moves out or is disabled.

### Moving a visit
These claims are in src/move_rules.stet and proposals.stet.
- A visit moves only to the time that its helper proposed, before either start, and never once a job has an outcome or a bill is paid. Those who come along keep their jobs, prices and minutes.
- A household comes along only if it has said yes. Only its residents give its reply, while the proposal is open, and no reply is carried over to another proposal.
- A reply moves the visit exactly when it leaves every household saying yes, and then nobody stays behind.
- The helper's move takes just the households that said yes, in the order that they joined. The time, who comes, who stays and the total are those in the helper's request.
- A time that's proposed overlaps no other visit or open proposal of that helper's, and a move never puts them in two places at once.
- On a visit's page and the street's, a household's reply is sent to its residents and the helper, and to nobody else.

### The order of a round
These claims are in src/visit.stet, rounds.stet and visit_rules.stet.
- A visit's round has each of its households exactly once, and nobody else. Those that the helper put in order come first, in that order, and then the rest as they joined. The helper's bills are sent in the same order.
- The "Around" time on a bill is the visit's start plus the minutes of the households ahead. No two households' minutes overlap, and all lie within the visit.
- Only the visit's helper sets or changes a household's turn, and only before the start. A household that joins goes last, and adding a job, leaving or moving keeps the others' turns.
- An order is saved only if it has each household once and no other, and those are the households that the helper's request says they were shown. It changes nothing else on the visit, so the time, the bills and the replies to a proposal stay.

### Addresses
These claims are in src/privacy.stet.
- Only three calls read a household's number, phone and directions: viewing the household, editing it, and viewing a visit's bills.
- Those calls reveal nothing of these details except to its residents, and to the helper of a visit that it's on. The helper can see them only while its bill isn't marked paid, and until 30 days after the visit ends.

## What is checked on every change
The server doesn't save a change that breaks one of these.
- A visit never runs over its length.
- A job is charged on one visit, and listed there once. One that comes off reopens or is removed.
- A household is on a visit once, with one share and at least one job. Households stay in the order that they joined.
- A helper's visits don't overlap. The check is proved to miss no pair of them.
- A household's address is removed once nobody lives there and it has no unpaid bill.
- A household can't post a job while it has 100 to be done.
- Only staff set someone else's name.
- An account that was just disabled reads as disabled.

## What is only tested
Nothing is proved of these parts:
- Everything on the page is only tested. That includes sending the share or the move that it showed, spelling out the time and any proposal before a booking, and drawing the round in order.
- So are the helper's board, accounts, how streets are matched and searched for, and updates and their mail with its hourly limit.
- So is speed: a long history doesn't hold up a start, a booking or the board.

The proofs above leave these gaps, which tests cover:
- **Refusals.** Apart from accepting a quote, viewing the street and listing earnings, it's only tested that a valid call isn't refused. It's also only tested that a booking which is accepted then passes the checks on every change.
- **The right change.** A rule on who may change something doesn't say that the change is the one they asked for. So it's only tested that a quote is saved at the price that its helper sent, and that the job marked done or the bill marked paid is the one they chose.
- **A visit's end.** Working out that time is only tested. It decides when a household may mark a job, and when the helper stops seeing its address.
- **Households.** Finding whether all of a household's residents are disabled is only tested. So is needing the code, in time, to move in.
- **Lists.** It's only tested that the earnings miss nothing, and that no list of bills has a row twice. So are the dates shown with a household's jobs, in the lists of bills and in the helper's list of visits.
- **Proposals.** It's only tested that a proposal is for a different time in the coming year, that a held time can't be offered, and that a move ends every offer of the old time.
- **Secrets.** It's only tested that no route gives away a price or an email address, that none besides a visit's page and the street's gives away a reply, and that no call passes on or copies the addresses that the three calls under "Addresses" return.

Generated cases check that a quote or an order is saved as the helper saw it, that a street is found by each spelling that leads to it, that a first quote is told, and that just those whose time changes are told of it. The tests also send stale and forged calls, lose replies, and crash the server. They race residents for the last minutes in about a hundred orders on the bare store, and in a few through the whole server.

## Limits
- The app can't tell who is truthful about a visit. A helper who never came can still mark a job first and be owed the fee, and a household can deny a job that was done. If one household never marks its jobs, the others' shares stay due.
- Two towns of one name count as one, so the Elm Streets of two Springfields are one street.
- Streets are matched by spelling out their short forms, and then dropping all spacing and punctuation.
  - That still splits two spellings if a gap makes or breaks a short form: "E.B. White Rd" and "EB White Rd" (the E reads as East), "St. John Ave" and "StJohn Ave", or "D.R. Horton Way" and "DR Horton Way". It also splits "N Broadway" and "North Broadway", "NW 5th St" and "Northwest 5th St", "5th St" and "Fifth St", and names that differ by an accent.
  - It wrongly joins streets that differ only by a gap: "Green Wood Ln" and "Greenwood Ln", "Oak Park Way" and "Oak Pkwy", "Road 1.5" and "Road 15", or "S Park" and "Spark". It also joins "E Street NW" and "East Street NW".

Two bugs are known, and not yet fixed:
- If the only housemate moves out while "Leave this household?" is open, the question doesn't change. Confirming it then removes the household's open jobs and their quotes, without the warning that a last resident gets.
- A person keeps only their newest 50 updates. If a move frees time for 50 of a household's jobs, the updates on those push out the news of the move, which is then neither shown nor mailed.

The rules allow these, but they could hurt someone, so they're for the owner to decide:
- A household's share or its "Around" time can change seconds before the start, too late for it to leave. One that alone says yes to a move owes the whole fee, and isn't asked again.
- A quote's note isn't shown once the job is booked, and changing it doesn't stop a resident who is confirming.
- A date is shown without its year, even for an offer that's almost a year away.
- A household can move out with a bill unpaid and set up again with no bills, while the helper still has it as due.
- A new housemate can move out whoever invited them, who gets no update. Nor is anyone told when their housemate takes their only job off a visit.
- Inviting a second housemate ends the first one's code, and the page doesn't say so.
- A neighbor who keeps joining and leaving can use up someone's mail for the hour, and push a helper's unread updates out.
- A new date for a job that wasn't done counts as a changed quote, so it goes untold while the update on the first quote is unread.
- After the mail relay has been down, mail can come out of order, such as a proposal after the news of its move.
- A helper who moves into a household on their own visit gets no "Take off" button for its jobs.
- Searching the bills for "$49.00" finds nothing, though "49.00" does.

## Finding your way
NOTES.md has the rules that always hold, and the smaller ones that this page doesn't give.
- src/ is the server. Start with visit.stet and booking.stet. state.stet has the tables, and access.stet says who may see and do what.
- src/street_names.stet says when two spellings are one street, and update_kinds.stet says how each kind of update is treated.
- Tests are beside the code that they check, and src/testing/ has the scene and the helpers that they share.
- site/src/ is the page, and share/ is what both sides use.

The page uses Stet's look, icons, data_table, sortable, dialog, toasts, menus and combobox. The job lists, a single bill, the round and the answers to a proposal aren't data tables, since they're cards, a receipt and lists in a set order, with no columns to sort. There are no tabs or tooltips, since each screen is short enough to show everything, and no uploads, since jobs have no photos.

## Putting it online
Stet's pages are experimental.

For a hosting service, run `stet release --verify --target x86_64-linux-gnu` and then `stet deploy docker`, which adds a Dockerfile and out/backup. Ship everything in out/, and give it these settings. `stet doc DEPLOY BACKUPS` has the rest.
- HOST=0.0.0.0 serves other machines, and PORT is 8080 by default. HOSTS lists the names that people call it by, separated by commas, such as notes.example.com or a router's nas.lan or nas.fritz.box. The server refuses any other, apart from an address or a local name such as localhost.
- STET_BEHIND_PROXY=https says that a proxy in front of it handles TLS. With no proxy, as on a local network, set it to `none`. Passwords and cookies then travel unencrypted.
- DATA is the folder that it saves in, which has to be on a disk that lasts. After the first start, set DATA_THERE=1, so that it won't start empty if that disk is missing. Back it up with `out/backup --from FOLDER --to NEW_FOLDER`, and never with cp.
- ADMIN_EMAIL and ADMIN_PASSWORD add an admin. Use an address that's yours, since its mail can reset the password. If no admin can sign in, a new address adds another. Admins give roles, and can demote or disable each other. Staff can invite members and disable them.
- SMTP is the mail relay's HOST:PORT, and SMTP_LOGIN is user:password@HOST if it needs a login. MAIL_FROM is the sender's address, and SITE_URL is where a mail's links lead.
