# Reviews

## 2027-01-08, of 84add8d
I read the server and most of the page, and ran scenes against them, some in Chromium. Unless a case says otherwise, it begins with Sam's visit to Elm Street on Tuesday at 10:00 AM, with a fee of $60.00, which Ann (30 minutes), Bo (15) and Cy (12) joined in that order.

These went right: two neighbors racing for the last minutes, with both calls repeated before and after a crash; a visitor and another street's resident asking for the visit; a price change and a proposal arriving under an open "Confirm"; a page left open over the start; a call-off with the updates page open, shown or hidden; ordering by mouse; odd prices such as "1,000", "12,50" and "30.555"; and a long unbroken name and title at 390 pixels. I didn't measure the largest visit again, or open data from an older build.

### Bugs, worst first
**1. An order that's on the screen is lost on "Save the order", with no warning.**
- Input: in Chromium, Sam opens "Change the order" and does what it says: he presses Cy's handle, and then the up arrow twice. The dialog shows Cy, Ann, Bo. He clicks "Save the order".
- Right: the round is Cy 10:00, Ann 10:12, Bo 10:42, or he's told that the move isn't finished. NOTES.md says that a new order takes effect when the helper saves it, and the dialog's text names no further step.
- Seen: the dialog closes as it does on success, and the round is still Ann 10:00, Bo 10:30, Cy 10:45. By keyboard alone, Tab toward Save puts Cy back in third place, and Enter then saves that. It works only if he presses the handle a second time first.

**2. A household isn't told of a new quote.**
- Input: Ann posts "Gate", and Sam quotes $30. She opens the job's own page, where the email links to, and never the list of updates. She adds "The post is rotten too." to its details, which clears the quote, and the page says "No quotes yet". Three hours later Sam quotes $80.
- Right: Ann gets an update and an email. NOTES.md says that people get one when their job is quoted for, and excepts only a changed quote. This job had no quote to change.
- Seen: no update and no email. Her list has only the old update, for the quote that was cleared.
- The same happens if she edits nothing, and a second helper who is also named Sam quotes $10. The job has two quotes, and she's told only of the first.

**3. Neighbors whose spellings differ only in punctuation or spacing land on different streets.**
- Input: one household sets up on Elm Street in "Washington, D.C.", and another on Elm Street in "Washington DC".
- Right: one street with two households. NOTES.md says that a street is known by its name and town, ignoring case, spacing and punctuation.
- Seen: two streets with one household each, so they can never share a visit, and neither is warned. The same goes for "J.F.K. Blvd" and "JFK Blvd", "N.W. 5th St" and "NW 5th St", "O'Neil Ave" and "O Neil Ave", and "Mc Donald Ave" and "McDonald Ave".

### For the owner to decide
I saw each of these. The rules allow them, and earlier tickets settled several, but they could hurt a user.
- **A share can triple with no time to leave.** Ann and Bo take their jobs off five seconds before the start. Cy's share goes from $20.00 to $60.00, his time from 10:45 to 10:00, and once it starts he can't leave. Likewise, if he alone says yes to a proposal and Sam moves the visit, he owes the whole fee without being asked again.
- **A helper who never came can still be owed.** One second after the start, Sam marks Ann's job not done. Bo and Cy later say the same of theirs, and all three owe $20.00. Or Sam says nothing, Ann and Bo say not done, and Cy never answers: Ann's $20.00 is still "Due" two months later.
- **A time can change at the last moment.** Five seconds before the start, Sam moves Cy from 10:45 to 10:00.
- **A neighbor can use up someone's mail.** Di joins and leaves ten times in four minutes. Cy is then mailed neither his new "Around" time nor Sam's proposal, even once the hour has passed.
- **A new date for a job that wasn't done can go untold.** Sam marks Ann's job not done, and an hour later offers Thursday. If she never opened her updates, she gets no update or email, since that counts as a changed quote.
- **A paid helper can read new directions.** Sam marks Ann's bill paid, she adds a key safe's code, and he marks it unpaid and reads the code.
- **A new housemate can put out whoever invited them.** Al moves in and moves Ann out. She loses her household, with its jobs and bills, and gets no update.
- **Anyone can claim a street.** A new account that names Elm Street sees which households have which jobs on the visit, and when.
- **A lettered street can merge with another.** "E Street NW" and "East Street NW" are one street, while "N. Broadway" and "North Broadway" are two.
- **A helper who moves into a household on their own visit gets no "Take off" button** for its jobs.
