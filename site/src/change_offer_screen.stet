// Where a donor changes an offer. If staff have asked for less, the change can also approve that.
import calls
import editing { Draft }
import router
import ../../share/outlook { room_until }
import ../../share/request { Effect, Request }
import ../../share/valuation
import ../../src/giving { Item }
import ../../src/offer { Terms }
import ../../src/offers { Review }
import ./offer_preview { Preview }
import ./renaming { renaming_guard }
import ./shell { WidePage }
import ./terms_fields { TermsFields }
import ./words { money, units }

view ChangeOffer(id: Text) at "/offers/{id}/edit" in WidePage {
  live review = await Server.offers.one(id)
  live unit = @review.summary.unit
  live decision = calls.deciding_on(@review.standing)
  live guard = renaming_guard(Item {
    good_id: @review.summary.good_id,
    name: @review.summary.good,
    unit: @unit,
  })

  var draft = Draft.of(@review.terms)

  // The button's words and its call both go by this, as it was drawn.
  effect = effect_of(@draft.value(), @review)
  asked_for = units(@review.summary.quantity, @unit)

  <title>"Change your offer"</title>
  <hgroup>
    <h1>{@review.summary.good}</h1>
    <p>{introduction(@review, asked_for)}</p>
  </hgroup>
  if not @review.is_good_open {
    <p class="alert warning">"We're no longer taking offers of this, or changes to them."</p>
  }
  <div class="workbench">
    <form
      class="card"
      edits={edit @draft}
      key={id}
      on.submit={
        {
          if effect is :approves {
            await Server.giving.revise_and_approve(@decision.seen, @guard.seen, form)
          } else {
            await Server.giving.revise(id, @guard.seen, form)
          }
        } catch error {
          fail @guard.noted(error)
        }

        router.push("/offers/{id}")
      }
    >
      <h2>"Change your offer"</h2>
      <TermsFields terms={edit @draft} outlook={@review.outlook} unit={@unit} guard={@guard}/>
      if effect is :costs_more {
        <p class="alert warning" role="status">
          "That's more to collect than the {money(@review.terms.collection_cost)} that we saw when we asked, so staff will decide afresh."
        </p>
      }
      if effect is :saves_too_little {
        <p class="alert warning" role="status">
          "On these details, {asked_for} would save us less than when we asked, so staff will decide afresh."
        </p>
      }
      <footer>
        <button class="primary">
          if effect is :approves { "Approve {asked_for}" } else { "Save changes" }
        </button>
        <button type="button" on.click={router.push("/offers/{id}")}>"Cancel"</button>
      </footer>
    </form>
    // An agreed gift would be valued as a second one, on top of itself.
    if @review.agreed_value is none {
      <Preview terms={edit @draft} outlook={@review.outlook} prices={@review.prices} unit={@unit}/>
    }
  </div>
}

fn introduction(review: Review, asked_for: Str) -> Text {
  request: Text = match review.summary.stage {
    :asked => "We've asked for {asked_for}. "
    :held => "We've asked for {asked_for}, but that request is on hold. "
    else => ""
  }

  if review.saving_to_approve is none {
    return "{request}If you change your offer, staff will decide on it afresh."
  }

  "{request}Saving that amount approves it, if it costs no more to collect and saves us as much as when we asked. Staff will decide afresh on any other change."
}

// What saving the form would do.
fn effect_of(typed: Terms?, review: Review) -> Effect {
  (some(terms), some(saving)) = (typed, review.saving_to_approve) else return :only_changes
  Terms { quantity, use_by, collection_cost, .. } = terms
  asked = Request {
    quantity: review.summary.quantity,
    collection_cost: review.terms.collection_cost,
    saving,
  }

  asked.effect_of(quantity, use_by, collection_cost, review.outlook[0].month, () => {
    room = room_until(review.outlook, use_by)
    valuation.estimate(quantity, room, review.prices, collection_cost).saving
  })
}
