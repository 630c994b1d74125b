# Gifts Worth Collecting

A year-end appeal board that values offered goods by what the charity would otherwise buy, less the cost of fetching and storing them. It's a web page and its server, written in Stet.

- **Anyone** can see what's needed, month by month, and join as a donor.
- **Donors** see what their stock would save as they type an offer. They're mailed when staff decide, and approve or turn down a smaller amount. They can change the details as they approve, if it then saves as much as when staff asked.
- **Staff** list goods, and see each offer's working, the amount that would save the most, and what taking it would cost rival offers. A request for less that has lost value is put on hold, and comes back to them. They record what arrives, and have a storeroom plan of what to open, buy and throw out each month. They can download that, and the savings.

NOTES.md has the rules, and the choices that were made where SPEC.md is silent.

## Starting it

    ADMIN_EMAIL=you@example.com ADMIN_PASSWORD=a-long-password stet run --watch

Open http://127.0.0.1:8081, sign in as that admin, and add a good. To try it as a donor, create an account in a private window. Mail, such as the code to join, is printed in the terminal. Admins invite staff on the People screen, and can demote or disable each other.

That command and the tests need Node 22.15 or later, the tests of layout need Chromium, and one script needs Python 3. To check a change, run `stet prove --thorough` and then `stet test --thorough --scripts`.

## What's proved

| Rule | Where | What's only tested |
|-|-|-|
| A reduced quantity is agreed only by its donor, at exactly the number that staff are asking for. Staff can only accept an open offer whole, and never their own | Every mutation, in src/offer_rules.stet | That this is the number on the donor's screen |
| Each request for less records what it would save. An approval never makes an agreement that, at that moment, saves less than that, even if it changes the details | Every mutation, in src/offer_rules.stet, with a lemma in src/crediting.stet | That an approval on the offer's own page agrees just one offer, which the lemma needs, and that the saving is the one on staff's screen |
| A plain save of the form for changing an offer never agrees a gift. An approval from that form agrees exactly the details that were sent, at the number that was asked for, and changes no other offer. The history gains the change and then the approval, both by the donor | `revise` and `revise_and_approve`, in src/giving.stet | That the button's words match the call that it makes, and that it reads Approve just when that would go through |
| A request is on hold just while it hasn't lapsed and would save less than was recorded | `appraisal.stage` | What each side is shown and counted, and that a hold sends no mail |
| Until it lapses, an open offer can be accepted, and the number that's asked for can be approved unless it would save less than was recorded. It can always be declined or withdrawn. No limit stops any of those | `Offer.apply`, in src/offer.stet | That the routes let such a request through, even for a closed good, and refuse one from a screen that's out of date. That a request can always be turned down |
| Each move does what it says. Only accepting or approving makes an agreement, and a request for less is for just the number that staff gave | `Offer.apply` | That each button and route makes the right move |
| Only the donor changes an offer's terms, and not once it's settled. An agreement can fall through, but can't be altered. No offer is deleted, and its history only grows. Each move is added to it | Every mutation, in src/offer_rules.stet. The last is of `Offer.apply` | That an entry has the right author and message |
| An offer's terms don't change while its good is closed, or more than 20 times. A donor makes at most 100 offers in a day | Every mutation, in src/offer_rules.stet | That nothing within those limits is refused, and that the changes in an offer's history and the offers of a day are counted rightly |
| A new offer records its good's name, and keeps it | Every mutation, in src/offer_rules.stet | When its page shows that name |
| A new offer is refused unless its good still has the name and unit that came with it | `giving.make_offer` | That those are the ones on the donor's screen |
| Nothing is agreed once it's too late to use, and a later date can't approve a request that has lapsed | Every mutation, in src/offer_rules.stet | Finding next month from the clock |
| Only staff change goods, nobody deletes one, and its unit doesn't change once it has offers | Every mutation, in src/state.stet | That a name can't be listed twice |
| Months that have begun keep their monthly use. A new figure applies to every month from the one that it's set for | Every mutation, in src/state.stet. The second is in src/good.stet | Finding next month, and that the edit form's figure is set for it |
| A good's plan credits each of its agreed or received gifts once, at the agreed quantity and in the order of agreement, and no other offer | `access.plan`, against src/crediting.stet | That each reply uses the right good's plan, and the totals on the board and in the report |
| Every agreed unit is either used once, from its gift's first month to its date, or left over. No month gets more than its need, and nothing is bought while a gift is on the shelf and in date | Every shelf, in src/shelf.stet, and `Plan.schedule` | The charts |
| A new gift has as many units used as fit, while every earlier gift's still fit by their dates. A new monthly use shares out the stock that's left in the same way | `with_gift`, `replan` and `room`, in src/shelf.stet | That each is done in the right month, and so that a new monthly use leaves months that have begun alone |
| A month opens no gift while one with a sooner date, or the same date and agreed earlier, has units to use | `fill`, in src/shelf.stet | That the storeroom plan lists them in that order |
| A gift is credited with just its units used. They spare the earliest purchases that earlier gifts leave, so two gifts never get credit for the same need. Its saving is their price, less collection, less storage on them until those purchases, and on its left-over units until its date | Every plan, in src/plan.stet | That this storage is what the gift adds, so that the savings add up to what's really saved. How an open offer's working divides it into two lines |
| An open offer is valued as if it were agreed next, at the quantity that's asked for or else offered | `appraisal.credit` | The page's estimate as someone types, which picks its own months for the proved arithmetic, and the warning about rivals |
| A new agreement comes after its good's earlier ones. Unless a gift falls through or the good is edited, a change leaves each earlier gift its units used and its saving, and leaves every month that has begun as it was. No decision edits a good | Every mutation, in src/offer_rules.stet, with a lemma in src/crediting.stet. The last is of `moves.make` | That staff's button marks a gift as fallen through |
| A unit that there's no room for never raises a saving, and lowers it by just its storage | share/valuation.stet | How the page shows that |
| The storeroom plan runs from this month until the last stock is gone, and for 12 months at least. Each month's gifts and purchases add up to exactly its need, and it throws out as many units as are left over with that date | src/storeroom.stet | Which gift each line names, the screen, the download, and that only staff get them |
| Advice that a smaller amount would save more is true, and so is advice that the whole offer would save money | `advise`, in share/valuation.stet | That the amount is the best one, and the rest of the advice, against a model that tries each amount |
| An offer is opened only for its donor or for staff. Apart from that, only the rules, the index by good and `access.agreed_gifts` look inside one. That gives out no donor, note or message | src/access.stet and src/main.stet | That no reply tells an outsider more than the board's totals, and how much stock has each use-by month |

The proofs cover calls that return, and take Stet's store on trust. Those about every mutation say how rows may change, and nothing of rows that were saved before the rule was added. After the clock is put back, the rules on how many and which first have the known limits below.

## What's checked at run time

Each rule on saved data is also checked before a change is saved. Two things are checked and not proved: that only staff set someone else's name, and that the user who is passed to `moves.make` is the one whom the change is for.

## What's only tested

Everything on the page, the totals, the download, the mail and accounts.

- **Scenes** read back the figures and charts, and try the keyboard, mistyped numbers, stale screens, lost replies, crashes, lapsed offers, a clock that's put back, and strangers who call the server directly.
- **A plain model** plans afresh each month, and follows each unit. Each gift's months and saving, and the storeroom plan, have to match it over generated histories, in some of which the clock is put back. So do the report, the board, the list of offers and the holds, after each of 50 steps in which months pass, goods are edited and gifts fall through while requests stand. It also says which button the form for changing an offer has to show.
- **Privacy** is tested by playing a scene in two worlds, and comparing all that another donor or a visitor is sent. The worlds differ in a waiting offer's terms, who gave an agreed gift, the notes, staff's messages, the numbers that are asked for, and whose offer caused a hold. Timing and mail aren't compared.
- **Eight races** each run nearly 300 times, with different head starts, disk speeds and orders of tasks. That's a sample of the orders, and not all of them. Another test sends four offers at once, at the daily limit.
- **Layout** is measured in Chromium at four widths, to see that no words are cut off.
- **A script** runs 500 gifts of one good through the built server, 60 that each push back all the rest, and an approval that's an offer's 20th change. No test opens an older build's data, but a gift's months and saving are never saved, so it's always planned by today's rules.

## Where things are

- share/ has the arithmetic, which the server and the page both use.
- In src/, start with good, offer, shelf and plan, which hold the ideas. A shelf says which gifts are used when, and a plan says what each saves. state and offer_rules guard what's saved, crediting says which gifts a plan has to have, and access says who sees what. The page calls board, goods, giving, offers, deciding, rivals, savings and storeroom.
- site/src/ has the screens, starting from app.stet.

The page uses Stet's look, data_table, tabs, dialog, toasts, tooltips, list_keys, relative_time, avatar and icons. The charts are drawn here, since Stet has no part for them. An estimate's working is a definition list and not a data_table, since its lines are a sum that mustn't be sorted. The use-by month and the storeroom's good are plain selects and not comboboxes, since their lists are short and in a known order, and a phone has its own picker. People is the starter's list. No screen has enough commands for menus or shortcuts.

## Known limits

A monthly use that's saved while the server's clock runs ahead starts late, in the month after the one on that clock. Until then the board gives the new figure, but offers are valued at the old one, and saving the same figure again changes nothing. To mend it, put the clock right, save any other figure, and then save the one that you want. It then applies from next month.

A gift that's agreed while the clock runs ahead starts late too, and the months before it count as settled. Once the clock is put right, new gifts can take what's unmet in those months, but can't push other gifts out of them. To mend it, record that the gift fell through, and have its donor offer it again.

## Putting it online
Stet's pages are experimental, and `stet doc KNOWN.pages` lists their known bugs.

For a hosting service, run `stet release --verify --target x86_64-linux-gnu` and then `stet deploy docker`, which adds a Dockerfile and out/backup. Ship everything in out/, and give it these settings. `stet doc DEPLOY BACKUPS` has the rest.
- HOST=0.0.0.0 serves other machines, and PORT is 8080 by default. HOSTS lists the names that people call it by, separated by commas, such as notes.example.com or a router's nas.lan or nas.fritz.box. The server refuses any other, apart from an address or a local name such as localhost.
- STET_BEHIND_PROXY=https says that a proxy in front of it handles TLS. With no proxy, as on a local network, set it to `none`. Passwords and cookies then travel unencrypted.
- DATA is the folder that it saves in, which has to be on a disk that lasts. After the first start, set DATA_THERE=1, so that it won't start empty if that disk is missing. Back it up with `out/backup --from FOLDER --to NEW_FOLDER`, and never with cp.
- ADMIN_EMAIL and ADMIN_PASSWORD add an admin. Use an address that's yours, since its mail can reset the password. If no admin can sign in, a new address adds another.
- SMTP is the mail relay's HOST:PORT, and SMTP_LOGIN is user:password@HOST if it needs a login. MAIL_FROM is the sender's address, and SITE_URL is where a mail's links lead.
