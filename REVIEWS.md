# Reviews

## 2027-01-08, at d78cf04

A second review of the same code, which looks where the one below didn't. **It found one bug, a small one.**

### The bug: an offer that was typed for one good is sent for another, if the donor left the form in between
- **Input.** Staff list "Rice, 5 lb" at $4.00 a bag, 100 a month and $0.25 to store. Ann opens its offer form, types 300 and chooses the third month. She clicks Board. Staff change the good to "Rice, 25 lb" at $20.00, still in bags. She goes Back, finds her form filled in as she left it, and presses "Send offer" once.
- **The right answer.** She's told of the change, and nothing is saved until she sends it again. NOTES.md says "If a good's name or unit changes while a donor is making an offer, they're told, and have to send it again." That's what happens if she stays on the form.
- **What it did.** The heading had the new name, but nothing said that it had changed, and the first press saved 300 bags of "Rice, 25 lb". Staff see it valued at $5,925, where what she typed was worth $1,125. There's no "Offered as" to warn them, and they can accept it with no more from her.
- **Other ways to it.** She reloads the form after the rename, or closes the tab and opens the form again. The last only says "What you had typed here has been put back." All three were seen in scenes, and in Chromium on the built server. A new unit is caught in all three, since her number isn't put back.

### What was tried
- **Half-filled forms:** the offer, change, decision and good forms after Back, a reload and a closed tab, with a change meanwhile. Also another person signing in on that tab, and a confirmation left open while the offer moved on.
- **Staff's side:** odd numbers in a request and in a good's prices, a colleague's request or edit, screens left open as the month ended, real double clicks, and the Savings filters on names with punctuation.
- **Mail and accounts,** through a local relay: odd messages and addresses, deferred mail, a missing setting, invitations that were reused, withdrawn or sent by a lower rank, and a new ADMIN_EMAIL.
- **The data folder:** cut short, corrupted, missing, reached by a link, and opened by two servers. It either opened whole or refused to start.
- **Size:** 150 goods, 80 donors, 8,000 offers and 2,000 gifts. No query took over 70 ms, and the board, offers, savings and storeroom each opened within a second. The board, the report and both downloads agreed.
- **Not tried:** `stet deploy docker`, out/backup and the verifying in `stet release --verify`, since this toolchain lacks their tools. Nor was a relay with TLS or a login.

### For the owner to decide
Each of these was seen, and none breaks NOTES.md.

1. **A donor's newest mail can be out of date.** Staff ask Ann for 300, and the relay defers that mail once. They then ask for 200, which is mailed at once. "Could you give 300 instead?" arrives five minutes later, with the later date. Her page is right. Should a mail that has been overtaken be dropped?
2. **Staff aren't told that an offer's donor is disabled.** They can ask for less, and the offer then waits for someone who can't sign in. No mail is sent, even if the account is enabled again.
3. **A donor can take any name, at any time.** Ann became "Admin" after her gift was agreed, and its whole history then read as Admin's. Two accounts called "Acme, Inc." are one donor in the Savings filter, and the report has no address to tell them apart.
4. **One good can be listed twice under names that look alike,** and each then has its own need. "Children's coats" and "Children’s coats", with the apostrophe that a phone types, were both taken. So were "Rice 5 lb" and "Rice 5lb".
5. **A price that was typed for one unit can be saved for another.** One of the staff types a new price for bags, and leaves the form. A colleague changes the unit to pallets. After Back or a reload the price is put back, and one press saves it. If they stay on the form, that press is stopped.

## 2027-01-08, at 35f7a57

**No bug was found.**

### What was tried
- **Approving with a change, on the page:** odd numbers and notes, double presses, reload and Back, a second tab, lost replies, going offline, and a donor who has joined the staff. Also a new request, an acceptance, a hold or a new month while the form was open.
- **The other screens:** going from an offer to its rival, lists of several pages, the largest amounts, four browser languages and random clicking.
- **The arithmetic:** a new model, written from NOTES.md, matched every gift's months and saving in 400 histories with passing months and changes of monthly use.
- **The built server:** strangers, forged numbers, odd text in the downloads, 40 races of five calls, `kill -9`, and data from the build at 7bd3058. With 1,800 offers, most of one good, no query took over 30 ms.

### For the owner to decide
Each of these was seen, and none breaks NOTES.md. As in the ticket, it's March 2027, and rice is $4.00 a bag, 100 a month and $0.25 to store. In 1 to 3, Ann has offered 500 bags to use by June, with $40 to collect, and staff have asked for 300, which would save $1,085.

1. **A donor can raise the collection cost as they approve, and no staff see it first.** The only bound is the saving that was recorded when staff asked. Should a higher cost always go to staff?
   - Staff then raise the price to $8, so the request saves $2,285. Ann approves with $1,240 to collect, and it's agreed at $1,085.
   - Bo's 300 by June are accepted, and staff ask Ann again, at -$265. She approves with September as the date, which would save $860, and with $1,165 to collect. It's agreed at -$265.
   - A request from before savings were recorded counts as asked at $0. Ann approved one with $1,125 to collect, and a gift that was worth $1,085 was agreed at $0.
2. **The asked number isn't always an approval, although the ticket says that it is.** With 300 bags and $40.01 to collect, the button reads "Save changes", and the offer goes back to staff. This is open question 1 in NOTES.md.
3. **The form's button can change its meaning just before it's pressed.** A first press of Approve is stopped after a new request, but no press is stopped when a hold begins or ends. Ann has typed 300, and Bo's gift is accepted: "Approve 300 bags" becomes "Save changes", and pressing it ends the request. If Bo's falls through first, it changes back, and pressing it agrees the gift. The words were right each time. Should those presses be stopped once too?
4. **A gift that's late or never comes makes the plan wrong.** You've settled the rules behind this, so it's only a reminder. Ann's 300 by June and Bo's 300 by September are agreed in March.
   - Ann's arrives in June, when only 100 can be used. It's still credited with 300 and $1,125, and the plan throws out none.
   - Ann's falls through in June. The plan now takes Bo's as used from April, and says to buy from July. If staff bought rice while they waited, 200 of his bags are on the shelf and in no plan.
5. **A slip in a new good's monthly use stays in this month's plan.** Staff list 1,000, and correct it to 100 at once. The storeroom is still told to buy 1,000 in March.
6. **The limits with a wrong clock are as README.md gives them,** and you've said that they stand. After a cut to 10 a month that was saved a year ahead, the board says 10, but 300 bags by June are valued as all used. A gift that was agreed four months ahead starts in August.
