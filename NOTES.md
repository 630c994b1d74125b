# Notes

## Open questions
None.

## Rules that always hold

### Value
- Units that wouldn't be used by their date add nothing to the saving.
- Two gifts never get credit for the same month's need. They can share a month, but together they're never credited with more than the charity uses in it.
- Agreeing a gift never changes an earlier gift's units used or its saving, or any month that has begun.
- Every agreed unit is either used once, by its date, or thrown out. Each month's gifts and purchases add up to exactly its need.
- A change to a good's monthly use applies from next month. Earlier months keep the figure that they had.

### Agreements
- A reduced quantity becomes an agreement only when the donor approves that exact number, while staff are still asking for it. Staff can only accept an offer whole, on the terms that the donor gave.
- An approval never makes an agreement that, at that moment, saves less than it did when staff last asked.
- We never agree to a higher collection cost than staff had before them when they accepted or asked.
- Saving the form for changing an offer agrees a gift only if its button told the donor that they were approving. The gift is agreed on exactly the details that they saved, and counts once.
- What a donor typed for one name or unit of a good is never sent for another without their being told.
- Nobody decides on their own offer, even if they've since joined the staff.
- Only the donor can change an offer's terms, and only while both the offer and its good are open. What was agreed never changes.
- Nothing is agreed once it's too late to use any of it.
- An offer is never deleted, and its history is never rewritten.

### Limits on a donor
- A donor makes at most 100 offers in a calendar day (UTC), across all goods, whatever becomes of them. An offer's terms are changed at most 20 times.
- No limit ever stops approving on the offer's own page, turning down or withdrawing, and saved data that's over a limit still opens.

### Mail
- A donor is never sent older news of an offer after newer news of it.

### Who may see and do what
| Who | Sees | Does |
|-|-|-|
| A visitor | The board: the goods that are wanted, their prices, how much is covered, and the appeal's totals | Joins as a donor |
| A donor | The board, and their own offers. Never anyone else's | Makes, changes and withdraws their offers, and approves or turns down a smaller amount |
| Staff | Everything. Only they see the storeroom plan | List and edit goods. Accept, decline or ask for less. Record that a gift arrived or fell through. Invite and disable donors. They can't make offers |
| An admin | Everything | The same as staff, and gives out roles |

Someone who watches the board can work out the size, value and use-by month of a gift as it's agreed, but never who gave it. A hold tells a donor nothing more than the board does.

## Other rules

### Sharing out the months
- **From when.** A gift counts from the month after it's agreed, whether or not it has arrived. Months change at midnight UTC.
- **How many.** In the order agreed, each gift has as many units used by its date as it can, without any earlier gift having fewer used. Earlier gifts may be pushed back to later months, within their dates. Its other units are left over.
- **Which first.** Each month uses the soonest use-by month first, and on a tie the gift that was agreed earlier. So the board and the offer form say that short-dated stock may still be wanted in months that are covered.
- **Months that have begun are settled.** A new gift or a new monthly use replans only the stock that's left, which includes left-over units that are still in date. But a gift that falls through is treated as never agreed, even in past months.
- A change of monthly use replaces any that hasn't begun, such as one made while the server's clock ran ahead. Until the month before such a change, every later month is planned at the old figure, so that a new gift can't push an earlier one into months that are then cut.

### What a gift saves
- A gift pays for the storage that it adds. That's the storage of the gifts agreed before it with it, less their storage without it, keeping each one's number of units used. So the savings add up to what's really saved.
- Storage is paid on each unit that's on the shelf at the end of a month. Left-over units are stored to the end of their use-by month, and throwing them away is free.
- An open offer's working gives its own storage, and then the rest as "Keeping other gifts longer", unless that's zero. An agreed gift's working, the report and its download give the two together, since later gifts move its months. Its chart shows the months that it has now.
- The collection cost is for the trip, so a smaller amount costs the same to collect.
- Savings use a good's prices as they're listed now, even for months that have passed.
- Amounts are in US dollars, to the cent. A good that costs less than a cent to store has to be listed as free to store, or in a larger unit.

### The storeroom plan
- Each month gives the need, how many to use from each gift, how many to buy, and how many of each gift to throw out at its end. A gift has its donor, its use-by month, a link, and a mark if it isn't yet received.
- The download has every good's plan, with no row for a quantity of zero. It writes a month as 2027-04, and a purchase has no donor or use-by month.

### Goods
- **A closed good** leaves the board, and refuses new offers and changes to offers, with the reason, until it's reopened. Donors can still approve on the offer's page, turn down or withdraw, and staff can still decide. Its gifts and offers are still valued, and it keeps its storeroom plan.
- **A renamed good's** offers take the new name. While that differs at all from the name that an offer was first made under, the offer's page gives the old one too, to its donor and to staff: "Offered as Rice". An offer that was saved without its name doesn't show this.
- **If a good's name or unit changes** while a donor is making or changing an offer, they're told, and have to send it again. If they come back to either form, their typing is put back only if it was all for the name and unit that the good now has. Otherwise a notice quotes it.
- **Saved goods whose names are alike** can still be edited and closed. Each can keep its name exactly as it is, but a new name has to differ from every other good's.

### Offers
- A use-by month can be from next month to five years ahead. An offer that's still open when that month begins has lapsed, even if it's on hold, and we're no longer asking for less. The donor can give a later month, which goes to staff.
- A decision is refused if the offer has changed since the person saw it. For staff, a change in what an open offer would save counts too.
- Staff may accept an offer that loses money, and the button says so. They may also accept the whole of one while they're asking for less.
- Before staff agree an offer, they're told which other open offers would then save less, and if that would put a request on hold. They aren't advised which to consider first.
- Past a limit, a donor is refused with a message that gives it, and keeps what they typed. The limits are for each account. A refused attempt doesn't count, and nor does saving the same terms, which neither a limit nor a closed good refuses.
- The form for changing an offer shows no estimate once that offer is agreed.

### Holds
- Asking for less reserves no months. The request is on hold for as long as its amount would save less than it did when staff last asked, whatever the cause, and the hold ends by itself if the saving recovers. A request that was saved without its saving counts as asked at $0.
- The donor can't approve it as it stands, and is told that our needs have changed and that staff will look again. They can still turn it down, change the offer or withdraw it.
- It counts among staff's offers to decide, and not among the donor's to answer. Staff see its saving when they asked and now. They can accept the whole, decline, or ask again, even for the same number, which sets the saving afresh and mails the donor.

### Approving with a change
- While staff are asking for less, even on hold, the form for changing the offer says so. A change to exactly that quantity is the donor's approval, if it costs no more to collect and saves at least what it did when staff last asked. The gift is agreed at once, and the history shows the change and then the approval, both by the donor. The offer then shows the smaller number as offered.
- Any other change ends the request, and goes to staff. If it has the number that we asked for, the form says why it isn't an approval.
- It counts as a change, and whatever refuses a change refuses this one. The request then stands.
- Just when saving would approve, the button reads "Approve 300 bags", with that offer's number and unit, in place of "Save changes". To work that out, the donor's page is sent what their request saved when staff asked.
- If the button is out of date, either way, nothing is saved. The donor is told, keeps what they typed, and can press again. If staff ask while the form is open, its first press of Approve is stopped in the same way.

### Mail
- A donor is mailed just when staff accept, decline, ask for less or record that a gift fell through, so a hold sends no mail. Staff get none, but see a count of the offers to decide.
- A mail that's still waiting to go is dropped once a later one about the same offer is called for. A donor's mails go to the relay one at a time.

### A disabled donor
- Staff see "Donor disabled" on each of their open offers, even a lapsed one, in the list and on its page. The page says that they won't be mailed.
- Asking them for less is refused, with the reason. Staff can still accept the whole or decline. A request that stands stays, and so do their agreed gifts.
- Enabling them ends all that, and sends no old mail, even one that was deferred before they were disabled.
