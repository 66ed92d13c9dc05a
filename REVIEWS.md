# Reviews

## 2027-01-08, of 84add8d
I read the server and most of the page, and ran scenes against them, some in Chromium. Unless a case says otherwise, it begins with Sam's visit to Elm Street on Tuesday at 10:00 AM, with a fee of $60.00, which Ann (30 minutes), Bo (15) and Cy (12) joined in that order.

These went right: two neighbors racing for the last minutes, with both calls repeated before and after a crash; a visitor and another street's resident asking for the visit; a price change and a proposal arriving under an open "Confirm"; a page left open over the start; a call-off with the updates page open, shown or hidden; ordering by mouse; odd prices such as "1,000", "12,50" and "30.555"; and a long unbroken name and title at 390 pixels. I didn't measure the largest visit again, or open data from an older build.

### Bugs, worst first
**1. An order that's on the screen is lost on "Save the order", with no warning.**
- Input: in Chromium, Sam opens "Change the order" and does what it says: he presses Cy's handle, and then the up arrow twice. The dialog shows Cy, Ann, Bo. He clicks "Save the order".
- Right: the round is Cy 10:00, Ann 10:12, Bo 10:42, or he's told that the move isn't finished. NOTES.md says that a new order takes effect when the helper saves it, and the dialog's text names no further step.
- Seen: the dialog closes as it does on success, and the round is still Ann 10:00, Bo 10:30, Cy 10:45. By keyboard alone, Tab toward Save puts Cy back in third place, and Enter then saves that. It works only if he presses the handle a second time first.

**2. A household isn't told of a new quote.**
- Input: Ann posts "Gate", and Sam quotes $30. She opens the job's own page, where the email links to, and never the list of updates. She adds "The post is rotten too." to its details, which clears the quote, and the page says "No quotes yet". Three hours later Sam quotes $80.
- Right: Ann gets an update and an email. NOTES.md says that people get one when their job is quoted for, and excepts only a changed quote. This job had no quote to change.
- Seen: no update and no email. Her list has only the old update, for the quote that was cleared.
- The same happens if she edits nothing, and a second helper who is also named Sam quotes $10. The job has two quotes, and she's told only of the first.

**3. Neighbors whose spellings differ only in punctuation or spacing land on different streets.**
- Input: one household sets up on Elm Street in "Washington, D.C.", and another on Elm Street in "Washington DC".
- Right: one street with two households. NOTES.md says that a street is known by its name and town, ignoring case, spacing and punctuation.
- Seen: two streets with one household each, so they can never share a visit, and neither is warned. The same goes for "J.F.K. Blvd" and "JFK Blvd", "N.W. 5th St" and "NW 5th St", "O'Neil Ave" and "O Neil Ave", and "Mc Donald Ave" and "McDonald Ave".

### For the owner to decide
I saw each of these. The rules allow them, and earlier tickets settled several, but they could hurt a user.
- **A share can triple with no time to leave.** Ann and Bo take their jobs off five seconds before the start. Cy's share goes from $20.00 to $60.00, his time from 10:45 to 10:00, and once it starts he can't leave. Likewise, if he alone says yes to a proposal and Sam moves the visit, he owes the whole fee without being asked again.
- **A helper who never came can still be owed.** One second after the start, Sam marks Ann's job not done. Bo and Cy later say the same of theirs, and all three owe $20.00. Or Sam says nothing, Ann and Bo say not done, and Cy never answers: Ann's $20.00 is still "Due" two months later.
- **A time can change at the last moment.** Five seconds before the start, Sam moves Cy from 10:45 to 10:00.
- **A neighbor can use up someone's mail.** Di joins and leaves ten times in four minutes. Cy is then mailed neither his new "Around" time nor Sam's proposal, even once the hour has passed.
- **A new date for a job that wasn't done can go untold.** Sam marks Ann's job not done, and an hour later offers Thursday. If she never opened her updates, she gets no update or email, since that counts as a changed quote.
- **A paid helper can read new directions.** Sam marks Ann's bill paid, she adds a key safe's code, and he marks it unpaid and reads the code.
- **A new housemate can put out whoever invited them.** Al moves in and moves Ann out. She loses her household, with its jobs and bills, and gets no update.
- **Anyone can claim a street.** A new account that names Elm Street sees which households have which jobs on the visit, and when.
- **A lettered street can merge with another.** "E Street NW" and "East Street NW" are one street, while "N. Broadway" and "North Broadway" are two.
- **A helper who moves into a household on their own visit gets no "Take off" button** for its jobs.

## 2027-01-08, again, of a505497
The code is the same as above, so I looked where that review didn't, and didn't retry its bugs. I ran scenes, some in Chromium, and the built server over HTTP.

These went right:
- **Older data,** saved by the builds at 58b69e0, 60526ed and be446e9. The bills, times, updates and an open proposal's answer were kept, and the visits took a new job, a new order and a new household.
- **The largest visits:** 720 jobs of a minute, from 8 households and from 720. Viewing, ordering, moving, disabling a resident and calling off each took under 0.1 seconds, and bookings averaged 12 ms at most.
- **Accounts:** joining with an invited address, staff inviting an admin's or a member's address again, disabling and deleting someone who is invited, and ADMIN_EMAIL naming a member.
- **The page:** offers across New York's clock changes, prices typed in a German browser, sorting bills, two housemates editing at once, a neighbor taking the minutes under an open "Confirm", a lost reply to a new job, a double click on "Mark paid", and 40 random steps each as a helper and a resident.

I didn't try a damaged store, a backup or a real mail relay.

### Bugs, worst first
**1. A quote is sent with another date and fee than the ones that the helper checked, with no warning.**
- Input: on Elm Street, Sam has offered Ann Tue, Mar 2 for $60.00, and Cy Tue, Mar 9 for $10.00. He opens Bo's job, and the form is filled in with Mar 2 and $60.00. He types his price and minutes. Ann books her job, and a second later he presses "Send quote".
- Right: the quote offers Mar 2 for $60.00, or the press is stopped and he's told that the form has changed. A resident can book an offer without asking him again, and a visit's fee never changes.
- Seen: as Ann books, the form's date and fee turn into Mar 9 and $10.00, with no message. The press goes through with "Your quote is sent.", and Bo is offered "Book a visit" on Mar 9 for a $10.00 fee. In Chromium, Sam had also changed the length to 180 minutes. That stayed, so he offered three hours for $10.00, which he had never offered anyone.

**2. A helper who searches for a street by its name is told that it has no jobs.**
- Input: Ann sets up on "Elm St". Bo sets up on "Elm Street", which is the same street, and posts a job. Sam searches the board for "Elm Street".
- Right: Bo's job. The field asks for a "Job, street or town", Bo wrote it just so, and NOTES.md says that a street is known by its name, ignoring punctuation and the short forms.
- Seen: "No open jobs". "Elm St." finds nothing either, and nor does "O’Neil Avenue" for "O’Neil Ave". A newcomer who types "Elm Street" is offered no street to pick.

**3. A household's jobs and quotes are removed after a question that didn't say so.**
- Input: Ann and Al live together, and have an open job with a quote. Ann presses "Move out", and is asked "Leave this household? Coming back will take a new code." Al moves out on his own device. Five seconds later, Ann confirms.
- Right: she's stopped, or asked again with the warning that a last resident gets: "Nobody else lives here, so its open jobs will be removed."
- Seen: the question stays as it was. She's moved out, the job and its quote are gone, and nobody is left who could make her a code.

**4. A household with many jobs is never told that its visit has moved.**
- Input: Ann (30 minutes) and Bo (90) fill Sam's visit. Ann has 50 more open jobs, which Sam has quoted at 10 minutes each. He proposes Thursday, and only Ann says yes. Two hours later he moves the visit.
- Right: Ann gets an update and an email on the move. NOTES.md says that such an update is never replaced, and that the limit doesn't hold back its email.
- Seen: none of her updates mentions the move. She gets 20 emails, and none of those does either.

### For the owner to decide
I saw each of these too.
- **What a price includes is lost on booking.** The note on Sam's quote, "Includes hinges", is on neither the job's page nor the visit's once Ann has booked, for her or for him. He can also change it to "Hinges are $50 extra" while her "Confirm" is open, and she isn't stopped.
- **Inviting a second housemate ends the first one's code.** Al is refused a code that's seconds old. The page says "It works once, for a week", and NOTES.md doesn't list this among the things that end a code.
- **A household can walk away from a bill.** Ann owes $50.00, moves out with no word about it, and sets up again at the same number. She has "No bills yet", while Sam still has it as due.
- **An offer doesn't show its year.** On March 1, 2027, one for February 28, 2028 reads "Mon, Feb 28", in the question before booking and on the visit's page.
- **After an outage, mail can come out of order.** The relay is down when Sam proposes a time, and is back when the last yes moves the visit. Ann is mailed that it has moved, and ten minutes later "Please say yes or no."
- **A neighbor can push out a helper's updates.** Di joins and leaves 25 times, and Sam's unread update on Ann's booking is gone from his list.
- **A housemate isn't told that the helper is no longer coming.** Ann takes their only job off the visit, and Al gets no update.
- **An amount can't be found as it's shown.** Searching the bills for "$49.00" finds nothing, though "49.00" does.
