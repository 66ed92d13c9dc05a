# Notes

## Rules that always hold
Who may see and do what:
- A visitor sees only the welcome page, and the forms to sign in.
- A resident belongs to one household, on one street. They see that street's jobs and visits, and no other street's.
- Only a household posts, edits, removes and books its own jobs. Everyone in it can do all of that. The one exception is that staff remove its jobs by disabling its last resident.
- A helper sees the open jobs on every street, and their own visits. Only they can set their quotes, though a household's answer that moves their visit ends their offers of its old time. One person can be both a resident and a helper.
- A quote's price is seen only by the helper who gave it and the household that it's for.
- A household's house number, phone and directions are seen only by the household, and by a helper whose visit it's on, until 30 days after that ends, even if the bill is marked unpaid again.
- A household's answer to a proposed time is seen only by that household and the visit's helper.
- Staff and admins manage accounts. That shows them no more of the board than anyone else sees.
- Staff take a household's job off a visit only by disabling its last resident or the visit's helper, and only before the start.

Visits:
- A visit never runs over its length, even if two residents try to take its last minutes together.
- A visit's helper, street, length and call-out fee never change. Its date changes only by a move, to the time that its helper proposed.
- A household is never booked at a time that it didn't agree to.
- A visit that has started never moves, and a move changes no price, minutes, length or fee.
- A job joins only a visit on its own street, before that starts, at the price and minutes that the visit's helper quoted.
- Nobody is charged twice for a job: it's on one visit at a time.
- A helper is never booked in two places at once.
- A street that has open jobs is found by every spelling that would put a household on it.
- A household is told of each helper's first quote on a job as it now reads, whatever is unread.
- A quote or an order is saved only as the helper saw it on pressing the button, and a form that closes as if saved was saved.
- A job is shown as fitting a visit exactly when accepting it would work.
- The helper says whether a job was done once the visit starts, and its household may once it's over. The first answer is final. Nobody can contest it, and staff can't correct it.
- A visit with a job that's done, or a bill that's marked paid, is never called off.
- Every household on a visit is in its round exactly once, and nobody else is.
- A household's "Around" time is the visit's start plus the minutes of the households ahead of it.
- Only the visit's helper sets the order of its round, and only before the start.

Money:
- The households on a visit split its call-out fee equally, however many jobs each has. The earliest to join pay the odd cents, one each, whatever the order of the round. So $10.01 among three is $3.34, $3.34 and $3.33.
- The shares add up to exactly the fee.
- A bill is the household's share, plus the agreed price of each of its jobs but those that weren't done.
- A household that joins never raises anyone's share.
- Once a visit has started, nobody joins or leaves it, so nobody's share goes up.

## Other rules
- Nobody checks that someone lives on a street, or is a real helper.
- A street is known by the letters and digits of its name and of its town, once short forms are spelled out, whatever the case, spacing and punctuation. The short forms are the whole words St (for Street or Saint), Rd, Ave, Ln, Dr, Ct, Pl, Blvd, Ter, Cir, Pkwy and Hwy. N, S, E and W count as North, South, East and West only as the first word of a street's name that has three words or more. A leading NE, NW, SE or SW counts as its two letters, set apart.
- Streets that were already saved apart stay apart, and each keeps the spellings that led to it. A spelling that led to neither goes to the same one of them every time.
- A household has at most 100 jobs that are open or booked. Nothing limits the streets and empty households that one account makes, and those are never removed.
- Changing a job clears its quotes. A helper has one quote on a job, and can't quote for their own household. Moving in withdraws any such quotes.
- The helper offers a visit's date, length and fee with the quote, and the resident agrees to them by accepting it. If the job also fits a visit that's already coming, the resident sees both prices and chooses.
- A quote's form opens with the helper's quote. If that offers no visit, it has the earliest one to come that they've offered for an open job on the street. Nothing that another person does changes a field after that. If the job or the saved quote changes, the next press is stopped once.
- A household is shown the visits that its quoted jobs fit, and a visit lists the jobs on its street that fit it.
- A quote may offer no visit, and then only lets the job join one. A visit that's offered is in the coming year, and lasts at most twelve hours.
- Amounts are in US dollars, up to $10,000. Times are shown in the device's time zone. A date stays on one line, and so does a time of day.
- Nobody joins a visit at a higher share than they were shown, and a job that was shown with no extra fee is never booked with one. Two neighbors who accept the same offer end up on one visit.
- A household may leave a visit until it starts, even if that leaves one neighbor with the whole fee. The page warns of that before anyone joins.
- A household keeps its place on a visit while it has any job there. The visit is off when the last one leaves.
- A round is in the order of joining until its helper sets another, which nobody has to agree to and which clears no answer to a proposal. A household that joins or rejoins goes last, and one that adds a job keeps its turn. When households leave, or the visit moves, the rest keep their order.
- A new order takes effect when the helper saves it, and not at each drag. A household that's still being moved is saved where it's shown. Escape, Tab or a click elsewhere puts it back. An order is refused if the households, or the order in which they joined, have changed since the helper was shown them. A change to their jobs, or to the round in another tab, doesn't refuse it.
- The "Around" times, the helper's cards, the bar and the list of minutes follow the round. The houses with their shares, and the answers to a proposal, stay in the order of joining. A household has the same color in the bar as its house.
- A helper may call a visit off until a job is done or a bill is paid. Its jobs reopen with their quotes, less the helper's offers of that time.
- Until a visit starts, its helper may propose a different start in the coming year. That may overlap the visit's own time or an offer, but no other visit or proposal of theirs.
- A visit has one proposal at most. Proposing again replaces it and clears the answers, even for the same time. It ends if it's withdrawn, the visit moves or is off, or either start arrives.
- While a proposal is open, the visit stands at its old time, and no other visit with that helper can be offered or booked over the new one. Earlier offers of that time come back if it ends without a move.
- Everyone who sees a visit sees its proposal. Neighbors may still join. If a proposal came, changed or went since they were shown the visit, they're asked to look again.
- Any resident says yes or no for their household, and may change that while the proposal is open. A household that joins or rejoins has no answer, and one that adds a job keeps its own. An answer to a time that's no longer proposed is refused, and so is withdrawing one.
- An answer that leaves every household saying yes moves the visit at once. Otherwise only the helper moves it, once at least one has said yes, and only if who comes along, who stays behind and the helper's total are as they were shown.
- Those who said yes keep their jobs and their order, and split the fee. The others come off and owe nothing, and their jobs reopen with their quotes. The helper's offers that overlap the old time go. The visit keeps its link, and may be moved again.
- The street's page and a household's jobs show that its answer is wanted, until it has said yes or no. The helper's list of visits shows how many have said yes.
- A job that wasn't done costs nothing, and reopens. The share of the fee is still owed, since that's the charge for showing up.
- When every job on a visit has been marked not done by its own household, and no bill is marked paid, that last answer calls the visit off, and nobody owes anything. Only an answer does that, so marking a bill unpaid afterward doesn't.
- An answer counts as the helper's if they gave it, even from inside that household, or if it was saved before the app kept who answered.
- Nobody joins or leaves a visit once a job on it has an answer, even if the server's clock is then put back to before its start.
- No money moves through the app. Only the helper marks a bill paid, once all its jobs have an answer. While it's marked paid, they don't see that household's address. Within the 30 days they can mark it unpaid to look again, and they see any changes.
- A housemate moves in with a code that works once, for a week, and ends if anyone there moves out or is disabled. Anyone in a household can move anyone out. The last can't leave while a job is booked, and their open jobs go with them. So does the address, once no bill of theirs is unpaid.
- People get an update when their job is quoted for or fits a visit that's new or has had time freed, their share changes or their visit is called off. A helper gets one when a job is booked or taken off, or the households' answers call the visit off. Whoever answers for a job, the other side gets one. Nobody is told what they did themselves. The newest 50 are kept.
- A visit's households get an update when a time is proposed or withdrawn, and when it moves, with them or without. The helper gets one for each answer, and another if that moves it. A household that stays behind isn't told that its jobs fit. Nobody is told when a proposal runs out.
- An update on a proposal replaces that person's unread one on a proposal for the same visit. For the helper, that goes household by household. An update on a move replaces none, and is never replaced.
- A household gets an update, which doesn't name the time, when its "Around" time changes by a new order or by a neighbor's job coming or going. A move gives none, even if households ahead of it stay behind.
- An update on a household's share replaces that person's unread one on their share of the same visit, and one on its time does the same for their time. A quote that's changed, or withdrawn and sent again, isn't told while an update with the same words is unread, unless they've since been told that a visit is called off, or has moved without them. If it was withdrawn before the app kept a record of that, the next one counts as a first quote.
- An update is mailed too, unless it has been read or replaced, or they've turned mail off. A person is mailed at most 20 in any hour, counted as they're sent. One that's repeated because its sending was cut short counts once. The rest are never mailed, and the email that reaches the limit says so.
- Account mail, and telling a household that its visit is called off or has moved, neither count toward that limit nor are held back by it. Telling the helper does count.
- Disabling a helper's account withdraws their quotes, and calls off their visits that haven't started.
- Disabling a household's last resident who isn't disabled takes its jobs off the visits that haven't started, with the same updates as if it had done that, even to the staff member. Those jobs and its open ones are removed, with their quotes. Visits that have started and their bills stay, and enabling the person restores no job. Staff are warned first.
- Only disabling does that. So a disabled household keeps a job that reopens later, and keeps all of them if its last enabled resident moves out, until staff enable one of its residents and disable them again.
- A helper's board shows up to 30 of the streets that match, however they're spelled: first those where they have a visit with time free, and then those with the most open jobs. It counts the jobs on the rest. A search goes by its first 240 bytes.
- A search finds a job or a street that has each of its words, in any order, ignoring case and accents. A word counts if it's anywhere in the text as that was written, or if it spells, or begins to spell, a word of the street or its town in any way that counts as that street. Someone who is setting up is offered up to 8 streets, first those that are written as they typed.
