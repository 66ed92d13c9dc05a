# Notes

## Open questions
The brief leaves these open. Each says what the app does for now.

- **Do the odd cents all go to the first household?** No. The earliest households each pay one cent more, so $10.01 among three is $3.34, $3.34 and $3.33. Giving them all to one could raise its share when a neighbor joins.
- **Who sets a visit's date, length and fee?** The helper offers them with the quote, and the resident agrees to them by accepting it.
- **Who is shown the jobs that fit?** Both readings are met. A household is shown the visits that its quoted jobs fit, and a visit lists the jobs on the street that fit it.
- **Must a second accepted quote join the first visit?** Not if the helper has offered another time. The resident chooses, and sees both prices.
- **May a household leave?** Yes, until the visit starts. The others' shares then go back up, and the page warns of that before anyone joins. So neighbors who leave in the last minute can leave one household with the whole fee, and no time to follow them. The alternative is an earlier cutoff for leaving.
- **Is the fee owed if a job wasn't done?** Yes, since it's the charge for showing up. A helper who never came calls the visit off, and then nothing is owed. The app settles no disputes and moves no money.
- **What if the two sides disagree?** The first answer stands. A helper who never came can mark a job done as the visit starts, and the bill then stays due. A household can mark a finished job not done, if the helper hasn't answered by the visit's end. The other side gets no update, and staff can't correct either. The alternative is to let them contest it.
- **How long may a helper see an address?** Until they mark the bill paid, and at most 30 days after the visit. Within that time they can mark it unpaid to look again, and they see any changes. A shorter time would be safer, but leaves less in which to chase a bill.
- **Who checks that someone lives on a street, or is a real helper?** Nobody. So neighbors and browsing helpers never see an address, and staff can disable an account.
- **Should disabling a household's only resident remove its jobs?** It doesn't, since they may be enabled again. So a fake household's jobs stay on the board, and its bookings keep their minutes unless the helper calls the whole visit off. The alternative is to take them off and close the household.
- **Should mail be limited?** It isn't. A neighbor who joins and leaves a visit 200 times sends each person on it 400 emails, and pushes out their other updates. The alternative is one email an hour, which would delay news of a visit that's filling up.
- **How much may one account add?** A household may have 100 jobs to be done. Nothing limits the streets and empty households that someone makes by setting up and leaving, and those are never removed. The alternative is a few moves a day.
- **When are two streets the same?** When their names and towns match, as below. So "N Main St" and "North Main Street" are two streets, while the Elm Streets of two Springfields are one. The alternative is to ask for a ZIP code, and let staff merge streets.

## Rules that always hold
Who may see and do what:
- A visitor sees only the welcome page, and the forms to sign in.
- A resident belongs to one household, on one street. They see that street's jobs and visits, and no other street's.
- Only a household posts, edits, removes and books its own jobs. Everyone in it can do all of that.
- A helper sees the open jobs on every street, and their own visits. Only they can set their quotes. One person can be both a resident and a helper.
- A quote's price is seen only by the helper who gave it and the household that it's for.
- A household's house number, phone and directions are seen only by the household, and by a helper whose visit it's on, until 30 days after that ends.
- Staff and admins manage accounts. That shows them no more of the board than anyone else sees.

Visits:
- A visit never runs over its length, even if two residents try to take its last minutes together.
- A visit's helper, street, date, length and call-out fee never change.
- A job joins only a visit on its own street, before that starts, at the price and minutes that the visit's helper quoted.
- Nobody is charged twice for a job: it's on one visit at a time.
- A helper is never booked in two places at once.
- A job is shown as fitting a visit exactly when accepting it would work.
- The helper says whether a job was done once the visit starts, and its household may once it's over. The first answer is final.

Money:
- The households on a visit split its call-out fee equally, with odd cents going to the earliest, however many jobs each has.
- The shares add up to exactly the fee.
- A bill is the household's share, plus the agreed price of each of its jobs but those that weren't done.
- A household that joins never raises anyone's share.
- Once a visit has started, nobody joins or leaves it, so nobody's share goes up.

## Other rules
- A street is known by its name and town, ignoring case, spacing, punctuation and the short forms St (for Street or Saint), Rd, Ave, Ln, Dr, Ct, Pl and Blvd.
- A household has at most 100 jobs that are open or booked.
- Changing a job clears its quotes. A helper has one quote on a job, and can't quote for their own household. Moving in withdraws any such quotes.
- A quote may offer no visit, and then only lets the job join one. A visit that's offered is in the coming year, and lasts at most twelve hours.
- Amounts are in US dollars, up to $10,000. Times are shown in the device's time zone.
- Nobody joins a visit at a higher share than they were shown, and a job that was shown with no extra fee is never booked with one. Two neighbors who accept the same offer end up on one visit.
- A household keeps its place on a visit while it has any job there. The visit is off when the last one leaves.
- A helper may call a visit off until a job is done or a bill is paid. Its jobs reopen with their quotes, less the helper's offers of that time.
- A job that wasn't done costs nothing, and reopens.
- Nobody joins or leaves a visit once a job on it has an answer, even if the server's clock is then put back to before its start.
- Only the helper marks a bill paid, once all its jobs have an answer. While it's marked paid, they don't see that household's address.
- A housemate moves in with a code that works once, for a week, and ends if anyone there moves out or is disabled. Anyone in a household can move anyone out. The last can't leave while a job is booked, and their open jobs go with them. So does the address, once no bill of theirs is unpaid.
- People get an update when their job is quoted for or fits a visit that's new or has had time freed, their share changes or their visit is called off. A helper gets one when a job is booked or taken off. The newest 50 are kept. Each is mailed too, unless it has been read or they've turned mail off.
- Disabling a helper's account withdraws their quotes, and calls off their visits that haven't started.
- A helper's board shows up to 30 streets: first those where they have a visit with time free, and then those with the most open jobs. A search goes by its first 240 bytes.
