# While You're on Our Street

An odd jobs board where neighbors add small tasks to a visit that someone has already arranged, and share the call-out fee.

A household posts a job. Helpers quote a price and the minutes they need, and offer a visit: a time, a length and a call-out fee. Accepting a quote creates the visit, and the neighbors whose quoted jobs fit its spare time are told that they can join. Afterward the helper records what was done and who has paid. No money moves through the app. NOTES.md has the rules.

    stet run --watch    # serves it at http://127.0.0.1:8081, and prints the mail that it would send
    stet test           # runs the tests
    stet prove          # proves the claims

It starts with no settings and no data. The first two commands need Node 22.15 or later. To try it, create three accounts, each with the code that's printed: two households on one street, and a helper.

## How sure each rule is
**Proved** of the arithmetic, in share/money.stet and src/visit.stet:
- The shares of a fee add up to exactly the fee. They differ by a cent at most, and the earlier places pay the odd cents.
- One more household never raises a share, and lowers every share unless the fee is tiny. $1.21 is enough for up to eleven households.
- Adding a job to a visit works exactly when its minutes fit in what's left.

**Proved** of every call that changes saved data, in src/rules.stet and src/visit_rules.stet:
- A job is booked only by its household, on its own street, before the visit starts, and at the price and minutes that the helper quoted.
- A visit's time, length and fee are ones that its helper offered, and never change.
- A job comes off a visit only if its household takes it off before the start, or the helper or staff call the whole visit off.
- Only a household changes its details, or posts, edits or removes its jobs. Only a helper sets their profile and their quotes. Who may remove a quote is only tested.

It's also proved that a saved address is read only for someone in that household, or for a helper whose visit it's on and hasn't paid for. That each query asks on behalf of its real caller is only tested.

**Checked on every change,** so that one which breaks them isn't saved:
- A visit never runs over its length.
- A job is charged on one visit, a household has one share, and households stay in the order that they joined.
- A helper's visits don't overlap, and only the helper marks a bill paid.
- Nobody moves into an existing household that hasn't made an invitation. That they need its code is only tested.

**Only tested:** everything on the page, which jobs are shown as fitting, the totals on bills, updates and their mail, and that prices stay hidden from neighbors and rival helpers. The tests also race residents for the last minutes, send stale and forged calls, lose replies, and crash the server.

## Finding your way
- src/ is the server. Start with visit.stet and booking.stet. state.stet has the tables, and access.stet says who may see and do what.
- site/src/ is the page, and share/ is what both sides use.
- The page uses Stet's look, icons, data_table, dialog, toasts, menus and combobox. The job lists and a single bill aren't data tables, since they're cards and a receipt, with no columns to sort. There are no tabs or tooltips, since each screen is short enough to show everything, and no uploads, since jobs have no photos.

## Putting it online
Stet's pages are experimental.

For a hosting service, run `stet release --verify --target x86_64-linux-gnu` and then `stet deploy docker`, which adds a Dockerfile and out/backup. Ship everything in out/, and give it these settings. `stet doc DEPLOY BACKUPS` has the rest.
- HOST=0.0.0.0 serves other machines, and PORT is 8080 by default. HOSTS lists the names that people call it by, separated by commas, such as notes.example.com or a router's nas.lan or nas.fritz.box. The server refuses any other, apart from an address or a local name such as localhost.
- STET_BEHIND_PROXY=https says that a proxy in front of it handles TLS. With no proxy, as on a local network, set it to `none`. Passwords and cookies then travel unencrypted.
- DATA is the folder that it saves in, which has to be on a disk that lasts. After the first start, set DATA_THERE=1, so that it won't start empty if that disk is missing. Back it up with `out/backup --from FOLDER --to NEW_FOLDER`, and never with cp.
- ADMIN_EMAIL and ADMIN_PASSWORD add an admin. Use an address that's yours, since its mail can reset the password. If no admin can sign in, a new address adds another. Admins give roles, and can demote or disable each other. Staff can invite members and disable them.
- SMTP is the mail relay's HOST:PORT, and SMTP_LOGIN is user:password@HOST if it needs a login. MAIL_FROM is the sender's address, and SITE_URL is where a mail's links lead.
