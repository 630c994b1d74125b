// One offer, for its donor or for staff.
import icons { Icon }
import ../../share/amounts { Quantity }
import ../../share/outlook { placing, room_until }
import ../../share/valuation
import ../../src/offers { Review }
import ../../src/people
import ./decision_form { DecisionForm, Intent }
import ./disabled_donor { IfDonorDisabled }
import ./estimate_card { EstimateCard }
import ./history { History }
import ./next_step { NextStep }
import ./rivals_card { RivalsCard }
import ./shell { WidePage }
import ./stage_badge { StageBadge }
import ./words { units }

view OfferScreen(id: Text) at "/offers/{id}" in WidePage {
  live review = await Server.offers.one(id)
  live summary = @review.summary
  var intent = Intent.suggested(@review)
  live is_deciding = @summary.party is :staff and @summary.stage.is_in_play
  live quantity: Quantity = if @is_deciding {
    @intent.quantity(@summary.offered)
  } else {
    @summary.quantity
  }

  <title>"{@summary.good} from {@summary.donor}"</title>
  <header>
    <hgroup>
      <h1>{@summary.good}</h1>
      if @review.old_name is some(name) { <p class="old-name">"Offered as {name}"</p> }
      <p>
        "{@summary.donor} offered {units(@summary.offered, @summary.unit)}, to use by {words.month(@summary.use_by)}"
      </p>
    </hgroup>
    <div class="row">
      <StageBadge stage={@summary.stage} party={@summary.party}/>
      if @summary.party is :staff {
        <MailLink donor_id={@summary.donor_id}/>
      }
    </div>
  </header>
  if @summary.party is :staff {
    <IfDonorDisabled summary={@summary}>
      <div class="alert danger donor-disabled" role="status">
        <strong>"Donor disabled"</strong>
        <p>
          "They can't sign in, so you can't ask for less. Whatever you decide, they won't be mailed."
        </p>
      </div>
    </IfDonorDisabled>
  }
  if @summary.party is :staff and not @review.terms.note.is_blank() {
    <blockquote class="message">{@review.terms.note}</blockquote>
  }
  <div class="workbench">
    if @is_deciding {
      <div class="stack">
        <DecisionForm review={@review} intent={edit @intent}/>
        if @intent.choice is not :decline { <RivalsCard summary={@summary} quantity={@quantity}/> }
      </div>
    } else {
      <NextStep review={@review}/>
    }
    <div class="stack">
      <Figures review={@review} quantity={@quantity}/>
      <History entries={@review.history} unit={@summary.unit}/>
    </div>
  </div>
}

// An offer that's in play is valued here, so that the figures follow a quantity as it's typed.
view Figures(review: Review, quantity: Quantity) {
  live amount = units(quantity, review.summary.unit)
  live is_in_play = review.summary.stage.is_in_play
  live room = room_until(review.outlook, review.terms.use_by)
  live estimate = if @is_in_play {
    some(valuation.estimate(quantity, @room, review.prices, review.terms.collection_cost))
  } else {
    review.agreed_value
  }

  live title: Text = if not @is_in_play {
    "What it saves"
  } else if quantity == review.terms.quantity {
    "If we take all {@amount}"
  } else {
    "If we take {@amount}"
  }

  if @estimate is some(estimate) {
    <EstimateCard
      title={@title}
      estimate={estimate}
      placing={review.agreed_placing else placing(review.outlook, review.terms.use_by, estimate)}
      prices={review.prices}
      unit={review.summary.unit}
      is_agreed={not @is_in_play}
    />
  }
}

view MailLink(donor_id: Text) {
  live email = Server.people.email_of(donor_id)

  if @email is some(email) {
    <a class="button ghost mail-link" href="mailto:{email}"><Icon name={icons.mail}/>{email}</a>
  }
}
