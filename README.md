# Gifts Worth Collecting

A gift of stock isn't always worth having. Some of it may go out of date before it's used, and all of it has to be fetched and stored. This is a board for a charity's year-end appeal, which values each offer by what the charity would otherwise buy, less those costs.

Staff list the goods that they expect to buy, and anyone can see what's needed and join as a donor. A donor sees what their stock would save as they type an offer. Staff then accept it, decline it or ask for a smaller amount, which only the donor can approve. Staff also get a report of the savings, and a storeroom plan of what to open, buy and throw out each month, and can download both.

It's a web page and its server, written in Stet. SPEC.md is the owner's brief, and NOTES.md has the rules in detail.

## Try it

You need Stet, and Node 22.15 or later. Start the app with this command:

    ADMIN_EMAIL=you@example.com ADMIN_PASSWORD=a-long-password stet run --watch

These steps give the same figures in any month, if no rice has been listed yet.

1. **List a good.** Open http://127.0.0.1:8081, sign in with that address and password, and press "Add a good". Give Rice as its name, bags as its unit, a monthly use of 100, a unit price of 4 and a monthly storage cost of 0.25. Press "Add to the board".
2. **Offer some.** Open the same address in a private window, press "Offer" on the rice, and create an account. Mail is printed in the terminal, so your code to join is there. Type 500 bags, choose the third month in the list, and give a collection cost of 40. The form says that this would save **$935.00**. Press "Send offer".
3. **Ask for less.** In the first window, go to Offers and open the offer. It says "The best amount is 300 bags, which saves $1,085.00", and has that number filled in. Press "Send request".
4. **Approve.** The donor's page now asks for 300 bags. Press "Approve 300 bags", and the gift is agreed at **$1,085.00**. Staff now find it under Savings, and the Storeroom buys no rice for the next three months.

This month's rice is taken as bought, so the gift has three months, in which the charity uses 300 bags. Storage is paid on what's left at the end of each.

| | All 500 bags | Just 300 |
|-|-:|-:|
| Bags left at each month's end | 400, 300 and 200 | 200, 100 and 0 |
| Purchases avoided, 300 at $4.00 | $1,200.00 | $1,200.00 |
| Storage, at $0.25 for each bag left | -$225.00 | -$75.00 |
| Collection | -$40.00 | -$40.00 |
| **Real saving** | **$935.00** | **$1,085.00** |

A later offer is valued after the gifts that are already agreed, so no month's need is counted twice. If another gift is agreed before the donor answers, and the 300 bags would then save less, the request goes on hold and comes back to staff.

To add colleagues, an admin invites them on the People screen. Admins can demote or disable each other.

## What's proved

Stet's prover shows that the following hold for every input. The proofs cover the server's rules and the arithmetic, and not the page. Where a rule depends on a part that's only tested, that's said beside it.

### Agreements

These are proved of every call to the server that stores anything, in src/offer_rules.stet.

- A smaller amount is agreed only by its donor, at exactly the number that staff are asking for. Staff can only accept an open offer whole, and never their own.
- An approval, even with new details, saves at least what the request did when staff asked. That relies on an approval from the offer's own page agreeing no other offer with it, which is only tested.
- A change that raises the collection cost leaves the offer waiting for staff, so no gift is agreed at a higher cost than it had when they accepted or asked. That their screen shows that cost is only tested.
- Nothing is agreed once it's too late to use, and a later date doesn't let a donor approve a request that has lapsed.
- A disabled donor is never asked for less.
- Only the donor changes an offer's terms, and only while it's open. An agreement can fall through, but can't be altered. No offer is deleted, its history only grows, and it keeps the name that its good had when it was made.
- An offer's terms don't change while its good is closed, or more than 20 times, and a donor makes at most 100 offers in a day. Counting those is only tested.

These are proved of the functions that make the moves, in src/offer.stet, src/giving.stet and src/appraisal.stet.

- Only accepting or approving makes an agreement. Every other move does what it says, and is added to the history. That an entry has the right author and message is only tested.
- An open offer can always be declined or withdrawn. Until it lapses it can be accepted, and a request that isn't on hold can be approved on the offer's own page. No limit on donors stops those, and nor does a closed good. That the rest of the server lets them through, and that a request can always be turned down, is only tested.
- "Save changes" never agrees a gift. Approving on that form agrees exactly the details that were sent, changes no other offer, and records both steps as the donor's. That the button reads Approve just when that would go through is only tested.
- A new offer or a change is refused unless its good still has the name and unit that the form sent. That the form sends the ones that the typing was for is only tested.
- A request is on hold just while it would save less than when staff asked, unless the offer has lapsed.

### Goods and their months

These are in src/state.stet, src/good.stet, src/access.stet, src/shelf.stet and src/storeroom.stet.

- Only staff change goods, and nobody deletes one. A good's unit doesn't change once it has offers, though finding whether it has any is only tested.
- Months that have begun keep their monthly use, and a new figure applies from the month that it's set for. That editing a good sets it for next month is only tested.
- A good's plan counts each agreed or received gift once, at the agreed quantity and in the order agreed, and counts no other offer.
- Each agreed unit is either used once, by its date, or left over. No month gets more than it needs, and nothing is bought while a gift is on the shelf and in date. Each month uses the soonest date first, and on a tie the gift that was agreed earlier.
- As much of a new gift is used as can be, without any earlier gift having fewer used. A new monthly use shares out what's left in the same way. That each is done in the right month is only tested.
- The storeroom plan runs from this month until the last stock is gone, and for 12 months at least. Each month's gifts and purchases add up to exactly its need, and left-over units are thrown out at their date. Which gift each line names, and the order of the lines, are only tested.

### Savings

These are in src/plan.stet, src/crediting.stet, src/appraisal.stet and share/valuation.stet.

- A gift is credited with just its units that are used, against the earliest purchases that earlier gifts leave. Two gifts of a good never get credit for the same need. That the board's covered months match the storeroom plan is only tested.
- A gift's saving is the price of those units, less collection and storage. Storage runs until each purchase would have been made, or for a left-over unit until its date. That the savings then add up to what's really saved is only tested.
- A unit that there's no room for never raises a saving, and lowers it by just its storage.
- The server values an open offer as if it were agreed next, at the quantity that's asked for or else offered.
- Nothing that people do changes an earlier gift's units used, its saving or a month that has begun, apart from editing the good or recording that a gift fell through.
- Advice that a smaller amount would save more is true, and so is advice that the whole offer would save money. That the amount is the best one, and the rest of the advice, are only tested.

### Privacy

Only an offer's donor, staff and the mail sender can open it. Other people's estimates use an agreed gift's quantity, months and cost, but never its donor, note or messages. That's proved in src/access.stet and src/main.stet. It's only tested that no reply tells an outsider more than the board's totals and how much stock has each use-by month, and that the sender learns only which step was the latest news, and when.

### What the proofs leave out

Most of them say what can't happen, so it's usually only tested that a proper request gets through. They don't rule out a crash, and they take Stet's store on trust. A rule on saved data says how it may change, and nothing of what was saved before that rule was added. A plan assumes that each gift arrives by the month after it's agreed, and that the server's clock is right.

Each rule on saved data is also checked before a change is saved. Two things are checked on every call and not proved: that only staff set someone else's name, and that the user who is passed to `moves.make` is the one whom the change is for.

## What's only tested

The whole page is only tested, including the figures and advice that it works out for an open offer. So are accounts, the mail, the downloads, the totals, the warning about rival offers, and the refusal of a duplicate name or of a screen that's out of date. So is what feeds the proved rules: who is signed in, which month is next, and which good's plan a reply uses.

- Scenes run the real page against the real server, and read back the figures and charts. They include the example above in each of 12 months, mistyped numbers, the keyboard, stale screens, lost replies, crashes, a clock that's put back, and which refusal comes first.
- A plain model follows each unit, and plans afresh each month. The savings, the storeroom plan, the board, the holds and the button for changing an offer have to match it over generated histories.
- A donor's typing goes through generated renames and ways of coming back to the form, and one press may only send what was typed for the good as it now is.
- Mail goes through a relay that defers, drops or stalls it. An offer's news may never go backward, and the latest has to arrive. The order in which a relay delivers what it has taken is up to the relay.
- For privacy, a scene is played twice with different secrets, and another donor or a visitor has to be sent the same both times. Timing and mail aren't compared.
- Nine races between two people each run nearly 300 times, which is a sample of the possible orders. Another test sends four offers at once, at the daily limit.
- Chromium measures the screens at four widths, to see that no words are cut off.
- A script runs 560 of the largest gifts through the built server. No test opens an older build's data, but a gift's months and saving are never saved, so it's always planned by today's rules.

To check a change, run `stet prove --thorough` and then `stet test --thorough --scripts`. The tests need Chromium and Python 3 too.

## Where things are

- share/ has what the server and the page both use: the arithmetic, an offer's stages, and the rule on when a change is an approval.
- src/ is the server. Start with good, offer, shelf and plan, which hold the ideas. A shelf says when each gift is used, and a plan says which purchases it spares. state and offer_rules guard what's saved, and access says who sees what.
- To follow a change to an offer, start at its mutation in giving or deciding. That leads to `moves.save`, and to `Offer.check_move`, which lists the refusals in order.
- site/src/ has the screens, starting from app.stet.
- Tests are beside the code, and are named after their module or their subject. src/testing/ has their shared helpers and the plain model.

The page uses Stet's look, data_table, tabs, dialog, toasts, tooltips, list_keys, relative_time, avatar and icons. The charts are drawn here, since Stet has no part for them. An estimate's working is a definition list and not a data_table, since its lines are a sum that mustn't be sorted. The use-by month and the storeroom's good are plain selects and not comboboxes, since their lists are short and in a known order, and a phone has its own picker. People is the starter's list. No screen has enough commands for menus or shortcuts.

## Known limits

Staff have to spot most duplicate goods themselves. A name is only refused if it's the same as another apart from case, spaces, invisible characters, and whether its apostrophes and quotation marks are curly. So "Rice 5lb" is refused beside "Rice 5 lb", but "Rice, 5 lb" and "5 lb rice" are taken, and each has a need of its own.

Signing in again is like reloading. If an offer changed while their session had ended, staff then see its new terms, and their first press isn't stopped.

A monthly use that's saved while the server's clock runs ahead starts late, in the month after the one on that clock. Until then the board gives the new figure, but offers are valued at the old one, and saving the same figure again changes nothing. To mend it, put the clock right, save any other figure, and then save the one that you want. It then applies from next month.

A gift that's agreed while the clock runs ahead starts late too, and the months before it count as settled. Once the clock is put right, new gifts can take what's unmet in those months, but can't push other gifts out of them. To mend it, record that the gift fell through, and have its donor offer it again.

## Putting it online
Stet's pages are experimental, and `stet doc KNOWN.pages` lists their known bugs.

For a hosting service, run `stet release --verify --target x86_64-linux-gnu` and then `stet deploy docker`, which adds a Dockerfile and out/backup. Ship everything in out/, and give it these settings. `stet doc DEPLOY BACKUPS` has the rest.
- HOST=0.0.0.0 serves other machines, and PORT is 8080 by default. HOSTS lists the names that people call it by, separated by commas, such as notes.example.com or a router's nas.lan or nas.fritz.box. The server refuses any other, apart from an address or a local name such as localhost.
- STET_BEHIND_PROXY=https says that a proxy in front of it handles TLS. With no proxy, as on a local network, set it to `none`. Passwords and cookies then travel unencrypted.
- DATA is the folder that it saves in, which has to be on a disk that lasts. After the first start, set DATA_THERE=1, so that it won't start empty if that disk is missing. Back it up with `out/backup --from FOLDER --to NEW_FOLDER`, and never with cp.
- ADMIN_EMAIL and ADMIN_PASSWORD add an admin. Use an address that's yours, since its mail can reset the password. If no admin can sign in, a new address adds another.
- SMTP is the mail relay's HOST:PORT, and SMTP_LOGIN is user:password@HOST if it needs a login. MAIL_FROM is the sender's address, and SITE_URL is where a mail's links lead.
