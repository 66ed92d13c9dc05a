# While You're on Our Street

An odd jobs board where neighbors add small tasks to a visit that someone has already arranged, and share the call-out fee.

A household posts a job. Helpers quote a price and the minutes they need, and offer a visit: a time, a length and a call-out fee. Accepting a quote creates the visit, and the neighbors whose quoted jobs fit its spare time are told that they can join. The helper chooses the order of the round, and each household is shown when to expect them. The helper can also propose another time, and the visit moves with the households that say yes. Afterward the helper records what was done and who has paid. No money moves through the app. NOTES.md has the rules.

    stet run --watch    # serves it at http://127.0.0.1:8081, and prints the mail that it would send
    stet test           # runs the tests
    stet prove          # proves the claims

It starts with no settings and no data. The first two commands need Node 22.15 or later. To try it, create three accounts, each with the code that's printed: two households on one street, and a helper.

## Limits
- The app can't tell who is truthful about a visit. A helper who never came can still answer first and be owed the fee, and a household can deny a job that was done.
- Two towns of one name count as one, so the Elm Streets of two Springfields are one street.
- Streets are matched by spelling out their short forms, and then dropping all spacing and punctuation.
  - That still splits two spellings if a gap makes or breaks a short form: "E.B. White Rd" and "EB White Rd" (the E reads as East), "St. John Ave" and "StJohn Ave", or "D.R. Horton Way" and "DR Horton Way". It also splits "N Broadway" and "North Broadway", "NW 5th St" and "Northwest 5th St", "5th St" and "Fifth St", and names that differ by an accent.
  - It wrongly joins streets that differ only by a gap: "Green Wood Ln" and "Greenwood Ln", "Oak Park Way" and "Oak Pkwy", "Road 1.5" and "Road 15", or "S Park" and "Spark". It also joins "E Street NW" and "East Street NW".

## How sure each rule is
The proofs are about what the server replies and saves, in calls that don't panic. They trust Stet's store and its sign-in. Three gaps apply to the proved rules below:
- That a valid call isn't refused is proved of accepting a quote, viewing the street and listing earnings, and only tested of the rest.
- A rule on who may change something doesn't say that the change is the one they asked for. So it's only tested that a quote is saved at the price that its helper sent, and that the job marked done or the bill marked paid is the one they chose.
- Working out when a visit ends is only tested. That time decides when a household may say whether a job was done, and when the helper stops seeing its address.

**Proved** of shares and bills, in share/money.stet and src/visit.stet, bills.stet and ledger.stet:
- A visit's shares add up to exactly its fee. They differ by a cent at most, and the households that joined earlier pay the odd cents.
- A household that joins never raises a share, and lowers every share unless the fee is tiny. $1.21 is enough for up to eleven households.
- A visit has room for a job exactly when its minutes fit in what's left. Taking a job off frees its minutes, and leaves the other jobs and the order of joining alone. A household goes with its last job.
- A bill is the household's share plus the agreed price of each job, less those that weren't done, and its lines add up to that. It's never more than calling the helper out alone would have cost.
- A visit's helper gets all of its bills, and a household gets just its own. Each row in the lists of spending and earnings is the user's own, with the same share and total, and shown as paid just when it is. A household's list misses none of its visits on its street. That the earnings miss nothing, and that no list has a row twice, is only tested.

**Proved** of which jobs fit, against one definition in src/fitting.stet:
- The street and a visit show a job as fitting exactly when `accept` would put it on that visit, and a job's page shows just the choices that `accept` would take. That's for the same data and time, so a neighbor can still get there first.
- Booking adds the share that was shown to the bill, or no share if the household is already on the visit. If things have changed meanwhile, it adds no more than the resident agreed to, or they're refused. The share can still rise later, if neighbors leave. That the page sends the share that it showed is only tested.
- No new visit is shown or booked over a time that's held by a proposal. Nobody is put on a visit at any time but the one that they confirmed, or on one with a proposal that their choice didn't name. That the page's question spells out both is only tested.
- A resident's street has every visit that's coming to it, and no other street's. There and on its own page, a visit has the right time, length, fee, free minutes and open proposal. The dates shown with a household's jobs, in the lists of bills and in the helper's list of visits are only tested.
- A job's page shows each quote with its saved price and minutes.
- A booking that `accept` takes still has to pass the checks on every change, below. That it always does is only tested, on generated histories.

**Proved** of every call that changes saved data, in src/rules.stet and src/visit_rules.stet:
- A job is booked only by its household, on its own street, before the visit starts, and at the price and minutes that the helper quoted.
- A visit begins with a time, length and fee that its helper offered. Its helper, street, length and fee never change, and its time changes only by a move (below).
- Unless the whole visit is called off, a job comes off it only before the start. Its household may take it off, and so may staff once all its residents are disabled. It also comes off if the helper moves the visit and its household hasn't said yes.
- A visit is called off only by its helper, by staff, or by a household's answer. For staff, that has to be before the start, with the helper disabled. For a household, it has to be after the end, with every other job marked not done by its own household.
- Once a visit has started, its households and their shares stay as they are, unless it's called off.
- Only the helper says whether a job was done, from the start, or its household, from the end. Each answer is saved as that side's, and the first is never changed.
- An answer that leaves every job marked not done by its own household, and no bill paid, calls the visit off. An answer that a job was done never does.
- Only the helper marks a bill paid or unpaid, and paid only once all its jobs have an answer. A visit with a paid bill or a job that's done is never called off.
- Only a household changes its details while anyone lives there, or posts, edits or removes its jobs. A job is edited or removed only while it's open, and then loses its quotes. But once all its residents are disabled, staff may remove a job and its quotes, open or not.
- Disabling a household's last resident leaves it no jobs but those on visits that have started (src/people.stet). Finding whether all its residents are disabled is only tested, here and above. That an account which was just disabled reads as disabled is checked on every call.
- Only a helper sets their profile and their quotes, except that moving a visit may end their offers that overlap its old time. Only they, the job's household or staff remove a quote. A helper can't quote for their own household, or move into one and keep a quote for it.
- People move only themselves in, and into an existing household only if it has made an invitation. Only its residents move someone out. Its invitation ends when one of them moves out or is disabled. That moving in needs the code, in time, is only tested.

**Proved** of moving a visit, in src/move_rules.stet and src/proposals.stet:
- A visit moves only to the time that its helper proposed, before either start, and never once a job has an answer or a bill is paid. Those who come along keep their jobs, prices and minutes.
- A household comes along only if it has said yes. Only its residents give its answer, while the proposal is open, and no answer is carried over to another proposal.
- An answer moves the visit exactly when it leaves every household saying yes, and then nobody stays behind.
- The helper's move takes just the households that said yes, in the order that they joined. The time, who comes, who stays and the total are those in the helper's request. That the page sends what it showed is only tested.
- A time that's proposed overlaps no other visit or open proposal of that helper's, and a move never puts them in two places at once.
- On a visit's page and the street's, a household's answer is sent to its residents and the helper, and to nobody else. That no other route gives it away is only tested.
- It's only tested that a proposal is for a different time in the coming year, that a held time can't be offered, and that every offer of the old time goes.

**Proved** of the order of a round, in src/visit.stet, rounds.stet and visit_rules.stet:
- A visit's round has each of its households exactly once, and nobody else. Those that the helper put in order come first, in that order, and then the rest as they joined. The helper's bills are sent in the same order. That no household is saved on a visit twice is checked on every change.
- The "Around" time on a bill is the visit's start plus the minutes of the households ahead. No two households' minutes overlap, and all lie within the visit.
- Only the visit's helper sets or changes a household's turn, and only before the start. A household that joins goes last, and adding a job, leaving or moving keeps the others' turns.
- An order is saved only if it has each household once and no other, and those are the households that the helper's request says they were shown. It changes nothing else on the visit, so the time, the bills and the answers to a proposal stay.
- It's only tested that the page draws the round in that order, and that just those whose time changes are told.

**Proved** of addresses, in src/privacy.stet: only three calls read a household's number, phone and directions: viewing the household, editing it, and viewing a visit's bills. They reveal nothing of those details except to its residents, and to the helper of a visit that it's on. The helper can see them only while its bill isn't marked paid, and until 30 days after the visit ends. It's only tested that no other call passes on or copies what those three return.

**Checked on every change,** so that one which breaks them isn't saved:
- A visit never runs over its length.
- A job is charged on one visit, and listed there once. One that comes off reopens or is removed. A household on a visit has one share and at least one job, and households stay in the order that they joined.
- A helper's visits don't overlap. It's proved that this check misses no pair of them.
- A household's address is removed once nobody lives there and it has no unpaid bill.
- A household can't post a job while it has 100 to be done.
- Only staff set someone else's name.

**Only tested:** everything on the page, the helper's board, accounts, how streets are matched and searched for, updates and their mail with its hourly limit, that a long history doesn't hold up a start, a booking or the board, and that no route gives away a price or an email address. Generated cases check that a quote or an order is saved as the helper saw it, that a street is found by each spelling that leads to it, and that a first quote is told. The tests also send stale and forged calls, lose replies, and crash the server. They race residents for the last minutes in about a hundred orders on the bare store, and in eight through the whole server.

## Finding your way
- src/ is the server. Start with visit.stet and booking.stet. state.stet has the tables, and access.stet says who may see and do what.
- site/src/ is the page, and share/ is what both sides use.
- The page uses Stet's look, icons, data_table, sortable, dialog, toasts, menus and combobox. The job lists, a single bill, the round and the answers to a proposal aren't data tables, since they're cards, a receipt and lists in a set order, with no columns to sort. There are no tabs or tooltips, since each screen is short enough to show everything, and no uploads, since jobs have no photos.

## Putting it online
Stet's pages are experimental.

For a hosting service, run `stet release --verify --target x86_64-linux-gnu` and then `stet deploy docker`, which adds a Dockerfile and out/backup. Ship everything in out/, and give it these settings. `stet doc DEPLOY BACKUPS` has the rest.
- HOST=0.0.0.0 serves other machines, and PORT is 8080 by default. HOSTS lists the names that people call it by, separated by commas, such as notes.example.com or a router's nas.lan or nas.fritz.box. The server refuses any other, apart from an address or a local name such as localhost.
- STET_BEHIND_PROXY=https says that a proxy in front of it handles TLS. With no proxy, as on a local network, set it to `none`. Passwords and cookies then travel unencrypted.
- DATA is the folder that it saves in, which has to be on a disk that lasts. After the first start, set DATA_THERE=1, so that it won't start empty if that disk is missing. Back it up with `out/backup --from FOLDER --to NEW_FOLDER`, and never with cp.
- ADMIN_EMAIL and ADMIN_PASSWORD add an admin. Use an address that's yours, since its mail can reset the password. If no admin can sign in, a new address adds another. Admins give roles, and can demote or disable each other. Staff can invite members and disable them.
- SMTP is the mail relay's HOST:PORT, and SMTP_LOGIN is user:password@HOST if it needs a login. MAIL_FROM is the sender's address, and SITE_URL is where a mail's links lead.
