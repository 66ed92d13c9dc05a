# Notes

## Rules that always hold
Who may see and do what:
- A visitor sees only the welcome page, and the forms to sign in.
- A resident belongs to one household, on one street. They see that street's jobs and visits, and no other street's. A helper sees the open jobs on every street, and their own visits. One person can be both.
- Only a household posts, edits, removes and books its own jobs, apart from disabling (below), and everyone in it can. Only a helper sets their quotes, though moving their visit ends their offers of its old time.
- A quote's price, and a household's reply to a proposal, are seen only by that helper and that household.
- A household's house number, phone and directions are seen only by the household, and by a helper whose visit it's on, until 30 days after that ends, even if the bill is marked unpaid again.
- Staff and admins manage accounts, and see no more of the board than anyone else. They remove a job or take one off a visit only by disabling its household's last resident or the visit's helper, and never once the visit has started.

Visits:
- A visit never runs over its length, even if two residents try to take its last minutes together.
- A visit's helper, street, length and fee never change. Its date changes only by a move before it starts, to the time that its helper proposed, and that changes no price or minutes.
- A household is never booked at a time that it didn't agree to, and a helper is never booked in two places at once.
- A job is on one visit at a time. It joins only one on its own street, before that starts, at the price and minutes that its helper quoted. It's shown as fitting exactly when accepting it would work.
- Every household on a visit is in its round exactly once, and nobody else is. Its "Around" time is the start plus the minutes of those ahead. Only the helper sets the order, and only before the start.
- The helper marks a job done or not done once the visit starts, and its household may once it's over. The first outcome is final, and not even staff can correct it.
- A visit with a job that's done, or a bill that's marked paid, is never called off.

Money:
- The households on a visit split its fee equally, however many jobs each has, and the shares add up to exactly the fee. The earliest to join pay the odd cents, one each, whatever the order of the round.
- A bill is the household's share, plus the agreed price of each of its jobs but those that weren't done.
- A household that joins never raises anyone's share. Once a visit has started, nobody joins or leaves it.

What people can count on:
- A street that has open jobs is found by every spelling that would put a household on it.
- A household is told of each helper's first quote on a job as it now reads, whatever is unread.
- A quote or an order is saved only as the helper saw it on pressing the button, and a form that closes as if saved was saved.

## Other rules
These are the ones that neither SPEC.md nor README.md gives.

Streets and households:
- Nobody checks that someone lives on a street, or is a real helper. Nothing limits the streets and empty households that one account makes, and those are never removed.
- A street's short forms are the whole words St (for Street or Saint), Rd, Ave, Ln, Dr, Ct, Pl, Blvd, Ter, Cir, Pkwy and Hwy, in its name or its town, in any case. N, S, E and W count as directions only as the first word of a name that has three words or more. A leading NE, NW, SE or SW counts as its two letters, set apart.
- Streets that were already saved apart stay apart, and each keeps the spellings that led to it. A spelling that led to neither goes to the same one every time.
- A search goes by its first 240 bytes, and finds what has each of its words, in any order, ignoring case and accents. A word counts if it's anywhere in the text as written, or if it spells, or begins to spell, a word of the street or its town in any way that counts as that street. A newcomer is offered up to 8 streets, first those that are written as they typed.
- A helper's board shows up to 30 of the streets that match: first those where they have a visit with time free, and then those with the most open jobs. It counts the jobs on the rest.
- A housemate's code works once, for a week. Anyone in a household can move anyone out. The last can't leave while a job is booked, and their open jobs go with them.
- Disabling a helper withdraws their quotes, and calls off their visits that haven't started. Disabling a household's last enabled resident gives the same updates as if it had taken its jobs off, even to the staff member, who is warned first. Bills stay, and enabling restores no job. Only disabling removes the jobs, so a disabled household keeps one that reopens later, and all of them if its last enabled resident moves out, until staff enable a resident and disable them again.

Quotes and visits:
- A helper has one quote on a job. It may offer no visit, and then only lets the job join one. An offer is in the coming year, and lasts at most twelve hours. If the job also fits a visit that's coming, the resident sees both prices and chooses. Two neighbors who accept the same offer end up on one visit.
- A quote's form opens with the helper's quote. If that offers no visit, it has the earliest one to come that they've offered for an open job on the street. Nothing that another person does changes a field after that. If the job or the saved quote changes, the next press is stopped once.
- Amounts are in US dollars, up to $10,000. Times are in the device's time zone. A date stays on one line, and so does a time of day.
- A household may leave even if that gives one neighbor the whole fee, and the page warns of that before anyone joins. The visit is off when the last one leaves. Nobody joins or leaves once a job has an outcome, even if the server's clock is put back.
- Nobody has to agree to a new order. It takes effect when the helper saves it, and a household that's still being moved is saved where it's shown, unless Escape, Tab or a click elsewhere has put it back. It's refused if the households or their order of joining have changed since the helper was shown them, but not for a change to their jobs, or to the round in another tab.
- The helper's cards, the bar and the list of minutes follow the round. The houses and the replies stay in the order of joining. A household has the same color in the bar as its house.
- When a helper calls a visit off, or moves it without a household, the jobs that come off reopen with their quotes, and nothing is owed for them. The helper's offers that overlap the old time go.
- A job that wasn't done reopens, and its household still owes its share. Marking a bill unpaid never calls a visit off. An outcome counts as the helper's if they marked it, even from inside that household, or if it was saved before the app kept who did.
- Within the 30 days, a helper can mark a bill unpaid to see the address again, with any changes.

Proposals:
- A visit has one proposal at most, which may overlap its own time or an offer. Proposing again replaces it and clears the replies, even for the same time. It ends if it's withdrawn, the visit moves or is off, or either start arrives. A reply to a time that's no longer proposed is refused, and so is withdrawing one.
- While a proposal is open, the visit stands at its old time, and neighbors may still join. Offers that it holds come back if it ends without a move. The helper can move the visit once a household has said yes. It keeps its link, and may be moved again.
- Any resident may change their household's reply. A household that joins or rejoins has none, and one that adds a job keeps its own. The street's page and a household's jobs show that its reply is wanted, and the helper's list of visits shows how many have said yes.

Updates:
- A household is told when its job is quoted for, or fits a visit that's new or has had time freed. It's told when its share or its "Around" time changes, a time is proposed or withdrawn, its visit moves or is called off, or the helper marks its job. The update on a time doesn't name it, and a move gives none. One that stays behind isn't told that its jobs fit.
- A helper is told when a job is booked, taken off or marked by its household, of each reply, and when the households move the visit or call it off. Nobody is told what they did themselves, or that a proposal has run out.
- An update on a share, a time or a proposal replaces that person's unread one of its kind for the same visit, and one on a reply replaces that household's. One on a move replaces none, and is never replaced.
- A quote that's changed, or withdrawn and sent again, isn't told while an update with the same words is unread, unless the person has since been told that a visit is called off, or has moved without them. If it was withdrawn before the app kept a record of that, the next one counts as a first quote.
- An update is mailed too, unless it has been read or replaced, or they've turned mail off. A person is mailed at most 20 in any hour, counted as they're sent, and one that's repeated because its sending was cut short counts once. The rest are never mailed, and the 20th says so. Account mail, and telling a household that its visit is called off or has moved, are outside that limit. Telling the helper isn't.
