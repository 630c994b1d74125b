# Gifts Worth Collecting

A year-end appeal board that values offered goods by what the charity would otherwise buy, less the cost of fetching and storing them. It's a web page and its server, written in Stet.

- **Anyone** can see what's needed, month by month, and join as a donor.
- **Donors** see what their stock would save as they type an offer. They're mailed when staff decide, and approve or turn down a smaller amount.
- **Staff** list goods, and see each offer's working, the amount that would save the most, and what taking it would cost rival offers. They record what arrives, and can download the savings.

NOTES.md has the rules, and the choices that were made where SPEC.md is silent.

## Starting it

    ADMIN_EMAIL=you@example.com ADMIN_PASSWORD=a-long-password stet run --watch

Open http://127.0.0.1:8081, sign in as that admin, and add a good. To try it as a donor, create an account in a private window. Mail, such as the code to join, is printed in the terminal. Admins invite staff on the People screen, and can demote or disable each other.

That command and the tests need Node 22.15 or later, and one script needs Python 3. To check a change, run `stet prove --thorough` and then `stet test --thorough --scripts`.

## What's proved

| Rule | Where | What's only tested |
|-|-|-|
| A reduced quantity is agreed only by its donor, at exactly the number that staff are asking for. Staff can only accept an open offer whole, and never their own | Every mutation, in src/offer_rules.stet | That this is the number on the donor's screen |
| Only the donor changes an offer's terms, and not once it's settled. An agreement can fall through, but can't be altered. No offer is deleted, and its history only grows | The same | That each move is added to the history |
| Nothing is agreed once it's too late to use | The same | Finding next month from the clock |
| Only staff change goods, nobody deletes one, and its unit doesn't change once it has offers | Every mutation, in src/state.stet | That a name can't be listed twice |
| A good's gifts are never credited with more than a month's need, or with a month after their date. Adding one takes nothing from the earlier ones | Every plan, in src/plan.stet | Finding the agreed gifts and their order, and each month's need after the monthly use has changed |
| A gift is credited with as many units as there's room for by its date, and the rest avoid no purchases. Its saving is those units' price, less storage and collection | share/valuation.stet | The storage cost and the best amount, against models that try each unit and each amount |
| An offer is opened only for its donor or for staff. Apart from that, only the rules and the plan can look inside one | src/access.stet and src/main.stet | That no reply passes on what the plan has read, beyond the board's totals |

## What's only tested

Everything on the page, the totals, the download, the mail and accounts. Scenes read back the figures and charts, and try stale screens, people acting at once, lost replies, crashes, lapsed offers, and strangers who call the server directly. A script runs 500 gifts of one good through the built server.

## Where things are

- share/ has the arithmetic, which the server and the page both use.
- In src/, start with good, offer and plan, which hold the ideas. state and offer_rules guard what's saved, and access says who sees what. The page calls board, goods, giving, offers, deciding, rivals and savings.
- site/src/ has the screens, starting from app.stet.

The page uses Stet's look, data_table, tabs, dialog, toasts, tooltips, relative_time, avatar and icons. The charts are drawn here, since Stet has no part for them. An estimate's working is a definition list and not a data_table, since its lines are a sum that mustn't be sorted. The use-by month is a plain select and not a combobox, since months are in a known order and a phone has its own picker. People is the starter's list. No screen has enough commands for menus or shortcuts.

## Putting it online
Stet's pages are experimental, and `stet doc KNOWN.pages` lists their known bugs.

For a hosting service, run `stet release --verify --target x86_64-linux-gnu` and then `stet deploy docker`, which adds a Dockerfile and out/backup. Ship everything in out/, and give it these settings. `stet doc DEPLOY BACKUPS` has the rest.
- HOST=0.0.0.0 serves other machines, and PORT is 8080 by default. HOSTS lists the names that people call it by, separated by commas, such as notes.example.com or a router's nas.lan or nas.fritz.box. The server refuses any other, apart from an address or a local name such as localhost.
- STET_BEHIND_PROXY=https says that a proxy in front of it handles TLS. With no proxy, as on a local network, set it to `none`. Passwords and cookies then travel unencrypted.
- DATA is the folder that it saves in, which has to be on a disk that lasts. After the first start, set DATA_THERE=1, so that it won't start empty if that disk is missing. Back it up with `out/backup --from FOLDER --to NEW_FOLDER`, and never with cp.
- ADMIN_EMAIL and ADMIN_PASSWORD add an admin. Use an address that's yours, since its mail can reset the password. If no admin can sign in, a new address adds another.
- SMTP is the mail relay's HOST:PORT, and SMTP_LOGIN is user:password@HOST if it needs a login. MAIL_FROM is the sender's address, and SITE_URL is where a mail's links lead.
