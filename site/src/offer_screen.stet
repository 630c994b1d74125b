// One offer, for its donor or for staff.
import ../../src/offers { Review }
import ./estimate_card { EstimateCard }
import ./history { History }
import ./shell { WidePage }
import ./stage_badge { StageBadge }
import ./words { units }

view OfferScreen(id: Text) at "/offers/{id}" in WidePage {
  live review = await Server.offers.one(id)
  live summary = @review.summary

  <title>"{@summary.good} from {@summary.donor}"</title>
  <header>
    <hgroup>
      <h1>{@summary.good}</h1>
      <p>
        "{@summary.donor} offered {units(@summary.offered, @summary.unit)}, to use by {words.month(@summary.use_by)}"
      </p>
    </hgroup>
    <StageBadge stage={@summary.stage} party={@review.party}/>
  </header>
  <Figures review={@review}/>
  <History entries={@review.history} unit={@summary.unit}/>
}

view Figures(review: Review) {
  live amount = units(review.summary.quantity, review.summary.unit)
  live title: Text = match review.summary.stage {
    :waiting => "If we take all {@amount}"
    :asked => "If we take {@amount}"
    else => "The {@amount} agreed"
  }

  if review.estimate is some(estimate) {
    <EstimateCard
      title={@title}
      estimate={estimate}
      outlook={review.outlook}
      prices={review.prices}
      unit={review.summary.unit}
    />
  }
}
