// Which refusal comes first. Each test begins with a call that's wrong in several ways, and mends
// them one at a time.
import calls { Edit }
import server/scenarios
import ../share/amounts { Money }
import ./account { signed_in }
import ./deciding
import ./giving
import ./goods { Details }
import ./main { play }
import ./offer { Terms }
import ./offers
import ./testing/samples { april, rice }
import ./testing/steps {
  Asked, accept_now, ask_now, change_good, change_terms, item_of, request_for_300, seen_by,
  set_donor_disabled,
}
import ./testing/timing { let_a_month_pass }

with scenarios

const too_soon = Terms { quantity: 300, use_by: april - 1 }

test "a change is refused for its good's name, a stale form, a closed good, the limit, its date" {
  play(() => {
    Asked { staff, ann, rice_id, id } = request_for_300()
    (old_item, old_standing) = (item_of(ann, id), seen_by(ann, id))
    (first, count) = (ann.send(Server.offers.one(id)).terms, each(19, 20))
    for cents in 0..count {
      change_terms(ann, id, Terms { ..first, collection_cost: Money.units(cents) })
    }

    ask_now(staff, id, 300)
    change_good(staff, rice_id, Details { ..rice(), name: "Soap", is_open: false })
    (item, standing) = (item_of(ann, id), seen_by(ann, id))
    stale = Edit.of(first, too_soon)
    fresh = Edit.of(ann.send(Server.offers.one(id)).terms, too_soon)

    for call in [
      Server.giving.revise(id, old_item, stale),
      Server.giving.revise_and_approve(old_standing, old_item, stale),
    ] {
      expect staff.send(call) fails e and e.message == "Only the donor can do that."
      expect ann.send(call) fails e and e.code == "good_changed"
    }

    for call in [
      Server.giving.revise(id, item, stale),
      Server.giving.revise_and_approve(old_standing, item, stale),
    ] {
      expect ann.send(call) fails e
        and e.code == "changed_elsewhere"
        and not e.message.starts_with("This offer")
    }

    expect ann.send(Server.giving.revise_and_approve(old_standing, item, fresh)) fails e
      and e.message.starts_with("This offer has changed since you saw it.")

    both = [
      Server.giving.revise(id, item, fresh),
      Server.giving.revise_and_approve(standing, item, fresh),
    ]

    for call in both {
      expect ann.send(call) fails e and e.message.contains("no longer taking")
    }

    change_good(staff, rice_id, Details { ..rice(), name: "Soap" })
    reason = if count == 20 { "at most 20 times" } else { "from next month" }
    for call in both { expect ann.send(call) fails e and e.message.contains(reason) }
  })
}

test "a settled offer's change is refused because it's settled, even if its good is closed" {
  play(() => {
    Asked { staff, ann, rice_id, id } = request_for_300()
    accept_now(staff, id)
    change_good(staff, rice_id, Details { ..rice(), is_open: false })
    (item, change) = (item_of(ann, id), Edit.of(ann.send(Server.offers.one(id)).terms, too_soon))
    for call in [
      Server.giving.revise(id, item, change),
      Server.giving.revise_and_approve(seen_by(ann, id), item, change),
    ] {
      expect ann.send(call) fails e and e.message == "This gift has already been agreed."
    }
  })
}

test "a request is refused for a stale screen, a disabled donor, its stage and then its number" {
  play(() => {
    id = request_for_300().id
    stale = Server.deciding.ask_for_less(seen_by(signed_in("admin"), id), 500)
    for _ in 0..3 { let_a_month_pass() }
    (staff, is_declined) = (signed_in("admin"), each(false, true))
    if is_declined { staff.send(Server.deciding.decline(seen_by(staff, id))) }
    set_donor_disabled(staff, "ann", true)

    expect staff.send(stale) fails e and e.message.contains("has changed since you saw it")
    expect ask_now(staff, id, 500) fails e and e.message.contains("This donor is disabled")
    set_donor_disabled(staff, "ann", false)
    expect ask_now(staff, id, 500) fails e
      and e.message.contains(if is_declined { "has been declined" } else { "has lapsed" })
  })
}
