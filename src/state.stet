// What the server saves, and the rules that it follows. Rows are held in memory, and each change is
// synced to a log on disk before the reply is sent.
import time
import server/members
import server/private_rows { Private }
import server/saved_state
import server/store
import ../share/months
import ./good { Good }
import ./offer { Offer }
import ./offer_rules
import ./roles { Role }

// A form shows the message that follows each `where`.
pub type UserName = Text
  where not it.is_blank() and it.char_count() <= 100, "Enter a name of up to 100 characters."

pub data OfferIndexes {
  donor: store.Index<Text>,
  good: store.Index<Text>,
  made: store.Index<(Text, time.Date)>,  // by its donor, and the day that it was made in UTC
}

pub OfferIndexes is store.Indexes<Text, Private<Offer>> {
  fn add_keys(edit self, _id: Text, stored: Private<Offer>) {
    @donor.add(stored.owner)
    good_id = copy stored.read_for_index(@good).good_id
    @good.add(good_id)
    if stored.read_for_index(@made).history.first()?.at is some(made_at) {
      @made.add((stored.owner, time.date(made_at)))
    }
  }
}

pub type State {
  // By user id. Show these to others, and not email addresses.
  pub names: store.Table<Text, UserName> = store.Table(),
  pub goods: store.Table<Text, Good> = store.Table(),  // by id

  // By id. Each is owned by its donor.
  pub offers: store.Table<Text, Private<Offer>, store.InMemory, OfferIndexes> = store.Table(),
}

pub State is store.Tables

pub fn State.has_offers(self, good_id: Str) -> Bool { @offers.count_by(it => it.good, good_id) > 0 }

pub fn State.offers_made(self, donor_id: Str, day: time.Date) -> Int {
  @offers.count_by(it => it.made, (donor_id, day))
}

pub const database = saved_state.Database<State>.new()

// Users sign in with an email address that they've shown is theirs. Their session is in a cookie.
pub const store_options: saved_state.Options = saved_state.Options {
  members: members.Options {
    token_transport: :cookie,
    names: :confirmed_emails,
    // So that an admin who leaves can be removed by another. Any admin can then demote or disable
    // the rest, so say that in your README.
    top_role: Role.admin.rank(),
  },
}

pub State is saved_state.Stored {
  keeps_members = true
  keeps_jobs = true
  staff_role = Role.staff.rank()  // The lowest rank for an export that takes `Staff`.

  // This runs after every change, whichever mutation, job or sign-up made it. If a rule is broken,
  // nothing is saved. `stet prove` shows that no mutation breaks one that's `proved`.
  fn rules(before: State, after: State, edit tx: saved_state.Tx) {
    State { names, goods, offers: _ } = after

    only_own_name = names.all_changes(before.names, (member_id, _, _) => member_id == tx.user_id)
    tx.guard_rule(
      "only staff can set someone else's name",
      only_own_name or tx.role >= Role.staff.rank(),
    )

    is_staff = tx.role >= Role.staff.rank()
    only_staff_list = goods.all_changes(before.goods, (_, _, good) => is_staff and good is not none)
    kept_goods = tx.keeps_rule("only staff change goods, and nobody deletes one", only_staff_list)
    proved require kept_goods

    units_stay = goods.all_changes(before.goods, (id, old_good, new_good) => {
      old_good is none or old_good?.unit == new_good?.unit or not before.has_offers(id)
    })

    kept_units = tx.keeps_rule("a good's unit doesn't change once it has offers", units_stay)
    proved require kept_units

    past_stays = goods.all_changes(before.goods, (_, old_good, new_good) => {
      (some(was), some(now)) = (old_good, new_good) else return true
      every month in 0..months.first_usable(tx.now) { now.need_in(month) == was.need_in(month) }
    })

    kept_past = tx.keeps_rule("months that have begun keep their monthly use", past_stays)
    proved require kept_past

    offer_rules.check(before, after, edit tx)
  }
}
