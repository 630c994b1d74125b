# Gifts Worth Collecting

A year-end appeal board that values offered goods by what the charity would otherwise buy, less the cost of fetching and storing them. It's a web page and its server, written in Stet.

- **Anyone** can see what's needed, month by month, and join as a donor.
- **Donors** see what their stock would save as they type an offer. They're mailed when staff decide, and approve or turn down a smaller amount. They can change the details as they approve, if it then costs no more to collect, and saves as much as when staff asked.
- **Staff** list goods, and see each offer's working, the amount that would save the most, and what taking it would cost rival offers. A request for less that has lost value is put on hold, and comes back to them. They record what arrives, and have a storeroom plan of what to open, buy and throw out each month. They can download that, and the savings.

NOTES.md has the rules, and the choices that were made where SPEC.md is silent.

## Starting it

    ADMIN_EMAIL=you@example.com ADMIN_PASSWORD=a-long-password stet run --watch

Open http://127.0.0.1:8081, sign in as that admin, and add a good. To try it as a donor, create an account in a private window. Mail, such as the code to join, is printed in the terminal. Admins invite staff on the People screen, and can demote or disable each other.

That command and the tests need Node 22.15 or later, the tests of layout need Chromium, and one script needs Python 3. To check a change, run `stet prove --thorough` and then `stet test --thorough --scripts`.

## What's proved

The proofs are of the server's rules and of the arithmetic. These gaps apply to all of them:

- **The page is only tested.** That includes whether each button does what it says, and whether the figures on a screen are the ones that the server goes by. The page works out an open offer's figures and advice for itself, both on the donor's forms and where staff decide.
- **So is what goes into the rules and comes out:** who is signed in, which month is next, picking the right good's plan for a reply, and the totals.
- **Most rules say what can't happen.** That a proper request gets through is only tested, unless a rule says otherwise. The proofs don't rule out a crash, and they take Stet's store on trust.
- **A rule on stored data says how it may change,** and nothing of what was stored before that rule was added.
- **A plan assumes that each agreed gift arrives** by the month after it's agreed. A wrong clock can also spoil it, as "Known limits" says.

"Every call" in the tables means that the rule is proved of every call to the server that stores anything. Those rules are in src/offer_rules.stet for offers, and in src/state.stet for goods.

### Offers

| Rule | Where | What else is only tested |
|-|-|-|
| A smaller amount is agreed only by its donor, at exactly the number that staff are asking for. Staff can only accept an open offer whole, and never their own | Every call | |
| Each request for less records what it would save. An approval, even with new details, saves at least that at the moment it's made. A request from before this was recorded counts as $0 | Every call, and src/crediting.stet | That approving on the offer's own page agrees no other offer with it, which this relies on |
| A change that raises the collection cost leaves the offer waiting for staff. So a gift is never agreed at a higher cost than the offer had when staff accepted it or asked for less | Every call | That their screen shows that cost, and that a decision from one that's out of date is refused |
| "Save changes" never agrees a gift. Approving on that form agrees exactly the details that were sent, and changes no other offer. The history gains the change and then the approval, both by the donor | `revise` and `revise_and_approve`, in src/giving.stet | That the button reads Approve just when that would go through |
| A request is on hold just while it would save less than was recorded, unless the offer has lapsed | `appraisal.stage` | Whose list it's counted in, and that a hold sends no mail |
| An open offer can always be declined or withdrawn. Until it lapses it can be accepted, and a request that isn't on hold can be approved on the offer's own page. No limit on donors stops those, but approving with a change is refused whenever a change would be | `Offer.apply`, in src/offer.stet | That the rest of the server lets those through, even for a closed good, and refuses one from a screen that's out of date. That a request can always be turned down |
| A disabled donor is never asked for less | Every call | That staff see "Donor disabled", and can still accept or decline |
| Only accepting or approving makes an agreement. A request is for just the number that staff gave. Every other step, such as declining, does what it says, and each is added to the history | `Offer.apply` | That an entry has the right author and message |
| Only the donor changes an offer's terms, and only while it's open. An agreement can fall through, but can't be altered. No offer is deleted, and its history only grows | Every call | |
| An offer's terms don't change while its good is closed, or more than 20 times. A donor makes at most 100 offers in a day | Every call | Counting those changes and offers |
| A new offer, or a change to one, is refused unless its good still has the name and unit that the donor's form sent. An offer keeps a record of the name that it was made under | src/giving.stet, and every call | That the form sends the name and unit that the typing was for, and doesn't put back what was typed for another |
| Nothing is agreed once it's too late to use. A donor can't approve a lapsed request by giving a later date | Every call | |
| Only an offer's donor, staff and the mail sender can open it. Other people's estimates use an agreed gift's quantity, months and cost, but never its donor, note or messages | src/access.stet and src/main.stet | That no reply tells an outsider more than the board's totals, and how much stock has each use-by month. That the sender learns only which step was an offer's latest news, and when |

### Goods and their months

| Rule | Where | What else is only tested |
|-|-|-|
| Only staff change goods, and nobody deletes one. A good's unit doesn't change once it has offers | Every call | Finding whether it has offers, and that a name can't be listed twice |
| Months that have begun keep their monthly use. A new figure applies to every month from the one that it's set for | Every call, and src/good.stet | That editing a good sets it for next month |
| A good's plan counts each agreed or received gift once, at the agreed quantity and in the order agreed. It counts no other offer | `access.plan` | |
| Each agreed unit is either used once, by its date, or left over. No month gets more than it needs, and nothing is bought while a gift is on the shelf and in date | src/shelf.stet and `Plan.schedule` | |
| As much of a new gift is used as can be, without any earlier gift having fewer used. A new monthly use shares out the stock that's left in the same way | `with_gift`, `replan` and `room`, in src/shelf.stet | That each is done in the right month, so that a new monthly use leaves months that have begun alone |
| Each month uses the soonest date first, and on a tie the gift that was agreed earlier | `fill`, in src/shelf.stet | That the storeroom plan lists them in that order |
| The storeroom plan runs from this month until the last stock is gone, and for 12 months at least. Each month's gifts and purchases add up to exactly its need. Left-over units are thrown out at their date | src/storeroom.stet | Which gift each line names, and that only staff get the plan |

### Savings

| Rule | Where | What else is only tested |
|-|-|-|
| A gift is credited with just its units that are used, against the earliest purchases that earlier gifts leave. Two gifts of a good never get credit for the same need | src/plan.stet | That the months which the board shows as covered match the storeroom plan |
| A gift's saving is the price of those units, less collection and storage. Storage runs until each purchase would have been made, or for a left-over unit until its date | src/plan.stet | That this is the storage that the gift adds, so that the savings add up to what's really saved |
| A unit that there's no room for never raises a saving, and lowers it by just its storage | share/valuation.stet | |
| The server values an open offer as if it were agreed next, at the quantity that's asked for or else offered | `appraisal.credit` and `Plan.credit_for` | The warning about rivals |
| Agreeing a gift never changes an earlier gift's units used or its saving, or any month that has begun. Nor does anything else that people do, apart from editing the good or recording that a gift fell through | Every call, with src/crediting.stet and `moves.make` | |
| Advice that a smaller amount would save more is true, and so is advice that the whole offer would save money | `advise`, in share/valuation.stet | That the page gives it the right months, that the amount is the best one, and the rest of the advice |

## What's checked at run time

Each rule on saved data is also checked before a change is saved. Two things are checked and not proved: that only staff set someone else's name, and that the user who is passed to `moves.make` is the one whom the change is for.

## What's only tested

Everything on the page, the totals, the download, the mail and accounts.

- **Scenes** read back the figures and charts, and try the keyboard, mistyped numbers, stale screens, lost replies, crashes, lapsed offers, a clock that's put back, and strangers who call the server directly.
- **A plain model** plans afresh each month, and follows each unit. Each gift's months and saving, and the storeroom plan, have to match it over generated histories, in some of which the clock is put back. So do the report, the board, the list of offers and the holds, after each of 50 steps in which months pass, goods are edited and gifts fall through while requests stand. It also says which button the form for changing an offer has to show.
- **Typing** on either of a donor's forms goes through generated renames, new units and ways of coming back. One press may only send what was typed for the good as it now is.
- **Mail** goes through a relay that defers, drops, stalls or is slow, with restarts. An offer's news may never go backward, and the latest has to arrive. The order in which a relay delivers what it has taken is up to the relay.
- **Privacy** is tested by playing a scene in two worlds, and comparing all that another donor or a visitor is sent. The worlds differ in a waiting offer's terms, who gave an agreed gift, the notes, staff's messages, the numbers that are asked for, and whose offer caused a hold. Timing and mail aren't compared.
- **Nine races** each run nearly 300 times, with different head starts, disk speeds and orders of tasks. That's a sample of the orders, and not all of them. Another test sends four offers at once, at the daily limit.
- **Layout** is measured in Chromium at four widths, to see that no words are cut off.
- **A script** runs 500 gifts of one good through the built server, 60 that each push back all the rest, and an approval that's an offer's 20th change. No test opens an older build's data, but a gift's months and saving are never saved, so it's always planned by today's rules.

## Where things are

- share/ has the arithmetic, which the server and the page both use.
- In src/, start with good, offer, shelf and plan, which hold the ideas. A shelf says which gifts are used when, and a plan says what each saves. state and offer_rules guard what's saved, crediting says which gifts a plan has to have, and access says who sees what. The page calls board, goods, giving, offers, deciding, rivals, savings and storeroom.
- site/src/ has the screens, starting from app.stet.

The page uses Stet's look, data_table, tabs, dialog, toasts, tooltips, list_keys, relative_time, avatar and icons. The charts are drawn here, since Stet has no part for them. An estimate's working is a definition list and not a data_table, since its lines are a sum that mustn't be sorted. The use-by month and the storeroom's good are plain selects and not comboboxes, since their lists are short and in a known order, and a phone has its own picker. People is the starter's list. No screen has enough commands for menus or shortcuts.

## Known limits

Staff have to spot most duplicate goods themselves. A name is only refused if it's the same as another apart from case, spaces, invisible characters, and whether its apostrophes and quotation marks are curly. So "Rice 5lb" is refused beside "Rice 5 lb", but "Rice, 5 lb" and "5 lb rice" are taken, and each has a need of its own.

A monthly use that's saved while the server's clock runs ahead starts late, in the month after the one on that clock. Until then the board gives the new figure, but offers are valued at the old one, and saving the same figure again changes nothing. To mend it, put the clock right, save any other figure, and then save the one that you want. It then applies from next month.

A gift that's agreed while the clock runs ahead starts late too, and the months before it count as settled. Once the clock is put right, new gifts can take what's unmet in those months, but can't push other gifts out of them. To mend it, record that the gift fell through, and have its donor offer it again.

## Putting it online
Stet's pages are experimental, and `stet doc KNOWN.pages` lists their known bugs.

For a hosting service, run `stet release --verify --target x86_64-linux-gnu` and then `stet deploy docker`, which adds a Dockerfile and out/backup. Ship everything in out/, and give it these settings. `stet doc DEPLOY BACKUPS` has the rest.
- HOST=0.0.0.0 serves other machines, and PORT is 8080 by default. HOSTS lists the names that people call it by, separated by commas, such as notes.example.com or a router's nas.lan or nas.fritz.box. The server refuses any other, apart from an address or a local name such as localhost.
- STET_BEHIND_PROXY=https says that a proxy in front of it handles TLS. With no proxy, as on a local network, set it to `none`. Passwords and cookies then travel unencrypted.
- DATA is the folder that it saves in, which has to be on a disk that lasts. After the first start, set DATA_THERE=1, so that it won't start empty if that disk is missing. Back it up with `out/backup --from FOLDER --to NEW_FOLDER`, and never with cp.
- ADMIN_EMAIL and ADMIN_PASSWORD add an admin. Use an address that's yours, since its mail can reset the password. If no admin can sign in, a new address adds another.
- SMTP is the mail relay's HOST:PORT, and SMTP_LOGIN is user:password@HOST if it needs a login. MAIL_FROM is the sender's address, and SITE_URL is where a mail's links lead.
