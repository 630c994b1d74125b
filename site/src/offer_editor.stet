// The screens where a donor makes an offer and changes one. Each values it as they type.
import calls { CallError, Seen }
import editing { Draft }
import router
import widgets/toasts
import ../../share/amounts { Prices }
import ../../share/months
import ../../share/outlook { MonthNeed, placing, room_until }
import ../../share/request { Effect, Request }
import ../../share/valuation
import ../../src/account
import ../../src/board
import ../../src/giving { Item }
import ../../src/offer { Terms }
import ../../src/offers { Review }
import ./estimate_card { EstimateCard }
import ./layout { Field }
import ./need_chart { CoverageStrip }
import ./shell { WidePage }
import ./words { money, units }

view NewOffer(id: Text) at "/goods/{id}/offer" in WidePage {
  live donor = await Server.account.my_name()
  live wanted = await Server.board.wanted(id)
  live good = @wanted.details
  live typing = typing_for(Item { good_id: id, name: @good.name, unit: @good.unit })
  var draft = Draft<Terms>.blank()

  <title>"Offer {@good.name}"</title>
  <hgroup><h1>{@good.name}</h1><p>{@good.description}</p></hgroup>
  if not @good.is_open {
    <p class="alert warning">"We're no longer taking offers of this."</p>
  }
  <div class="workbench">
    <form
      class="card"
      edits={edit @draft}
      key={id}
      on.submit={
        offer_id = await Server.giving.make_offer(@typing.seen, form) catch error {
          @typing.refused(error)
          fail error
        }

        toasts.show("Thank you. Your offer has been sent.", kind: :success)
        router.push("/offers/{offer_id}")
      }
    >
      <h2>"An offer from {@donor}"</h2>
      <TermsFields terms={edit @draft} outlook={@wanted.outlook} typing={@typing}/>
      <footer>
        <button class="primary">"Send offer"</button>
        <button type="button" on.click={router.push("/")}>"Cancel"</button>
      </footer>
    </form>
    <Preview terms={edit @draft} outlook={@wanted.outlook} prices={@good.prices} unit={@good.unit}/>
  </div>
}

view EditOffer(id: Text) at "/offers/{id}/edit" in WidePage {
  live review = await Server.offers.one(id)
  live unit = @review.summary.unit
  live decision = calls.deciding_on(@review.standing)
  live typing =
    typing_for(Item { good_id: @review.summary.good_id, name: @review.summary.good, unit: @unit })
  var draft = Draft.of(@review.terms)

  // The button's words and its call both go by this, as it was drawn.
  effect = effect_of(@draft.value(), @review)
  asked_for = units(@review.summary.quantity, @unit)

  <title>"Change your offer"</title>
  <hgroup>
    <h1>{@review.summary.good}</h1>
    <p>{introduction(@review, asked_for)}</p>
  </hgroup>
  if not @review.is_good_open {
    <p class="alert warning">"We're no longer taking offers of this, or changes to them."</p>
  }
  <div class="workbench">
    <form
      class="card"
      edits={edit @draft}
      key={id}
      on.submit={
        {
          if effect is :approves {
            await Server.giving.revise_and_approve(@decision.seen, @typing.seen, form)
          } else {
            await Server.giving.revise(id, @typing.seen, form)
          }
        } catch error {
          @typing.refused(error)
          fail error
        }

        router.push("/offers/{id}")
      }
    >
      <h2>"Change your offer"</h2>
      <TermsFields terms={edit @draft} outlook={@review.outlook} typing={@typing}/>
      if effect is :costs_more {
        <p class="alert warning" role="status">
          "That's more to collect than the {money(@review.terms.collection_cost)} that we saw when we asked, so staff will decide afresh."
        </p>
      }
      if effect is :saves_too_little {
        <p class="alert warning" role="status">
          "On these details, {asked_for} would save us less than when we asked, so staff will decide afresh."
        </p>
      }
      <footer>
        <button class="primary">
          if effect is :approves { "Approve {asked_for}" } else { "Save changes" }
        </button>
        <button type="button" on.click={router.push("/offers/{id}")}>"Cancel"</button>
      </footer>
    </form>
    // An agreed gift would be valued as a second one, on top of itself.
    if @review.agreed_value is none {
      <Preview terms={edit @draft} outlook={@review.outlook} prices={@review.prices} unit={@unit}/>
    }
  </div>
}

fn introduction(review: Review, asked_for: Str) -> Text {
  request: Text = match review.summary.stage {
    :asked => "We've asked for {asked_for}. "
    :held => "We've asked for {asked_for}, but that request is on hold. "
    else => ""
  }

  if review.saving_to_approve is none {
    return "{request}If you change your offer, staff will decide on it afresh."
  }

  "{request}Saving that amount approves it, if it costs no more to collect and saves us as much as when we asked. Staff will decide afresh on any other change."
}

// What saving the form would do.
fn effect_of(typed: Terms?, review: Review) -> Effect {
  (some(terms), some(saving)) = (typed, review.saving_to_approve) else return :only_changes
  Terms { quantity, use_by, collection_cost, .. } = terms
  asked = Request {
    quantity: review.summary.quantity,
    collection_cost: review.terms.collection_cost,
    saving,
  }

  asked.effect_of(quantity, use_by, collection_cost, review.outlook[0].month, () => {
    room = room_until(review.outlook, use_by)
    valuation.estimate(quantity, room, review.prices, collection_cost).saving
  })
}

// Tracks which names and units of a good a form has been filled in for. `calls.deciding_on` won't
// do, since it takes a change that comes with signing in again for the donor's own.
helper typing_for(item: Item) {
  var typed_for: List<Item> = [item]
  pub live shown = item

  // allow(unchecked-edit): If any typing was for something else, the server refuses it and says so.
  pub live seen = Seen.of(@typed_for.first_where(it => it != item) else item)

  // Stet puts no typing back once a field's handler has changed a list, so a mixture never returns.
  pub fn typed() {
    if not @typed_for.has(item) { @typed_for.push(item) }
  }

  pub fn refused(error: CallError) {
    if error.code == "good_changed" { @typed_for = [item] }
  }
}

// After Back or a reload, Stet only puts typing back in a field of the same name. So each field is
// named after the good, and what was typed for another name or unit is just quoted in a notice.
view TermsFields(edit terms: Draft<Terms>, outlook: List<MonthNeed>, typing: typing_for) {
  live unit = typing.shown.unit
  live what = "{@unit} of {typing.shown.name}"

  <Field
    label="How many {@unit}"
    name="quantity-{@what}"
    inputmode="numeric"
    value={edit @terms.quantity}
    on.input={typing.typed()}
    required
  />
  <div>
    <label>
      "Use by the end of"
      <select
        aria-label="Use by the end of"
        name="use_by-{@what}"
        value={edit @terms.use_by}
        on.input={typing.typed()}
        required
      >
        <option value="">"Choose a month"</option>
        if @terms.use_by.value() is some(given) and outlook.all(it => it.month > given) {
          <option value="{given}">"{words.month(given)} (too soon)"</option>
        }
        for choice in outlook[..months.horizon] {
          <option value="{choice.month}">{words.month(choice.month)}</option>
        }
      </select>
      <small>
        "We could start on it next month. If it keeps for years, choose the last month. {words.short_dates_welcome}"
      </small>
    </label>
  </div>
  <Field
    label="Collection cost ($)"
    hint="What we'd pay to fetch it, or 0 if you'll deliver."
    inputmode="decimal"
    name="collection_cost-{@what}"
    value={edit @terms.collection_cost}
    on.input={typing.typed()}
  />
  <label>
    "Anything else we should know (optional)"
    <textarea
      name="note-{@what}"
      value={edit @terms.note}
      on.input={typing.typed()}
      placeholder="Its brand and condition, and where to collect it"
    ></textarea>
  </label>
}

view Preview(edit terms: Draft<Terms>, outlook: List<MonthNeed>, prices: Prices, unit: Str) {
  <div class="stack">
    if @terms.quantity.value() is some(quantity)
        and @terms.use_by.value() is some(use_by)
        and @terms.collection_cost.value() is some(collection) {
      room = room_until(outlook, use_by)
      estimate = valuation.estimate(quantity, room, prices, collection)
      advice = valuation.advise(quantity, room, prices, collection)
      match advice {
        :take_all => {}
        :take_fewer(best, saving)
          | :fewer_will_do(best, saving) => <div class="alert warning advice">
            how_much = if advice is :take_fewer(_, _) { "more" } else { "just as much" }
            <p>"{units(best, unit)} would save us {how_much}: {money(saving)}."</p>
            <button class="small" on.click={@terms.quantity.set(best)}>
              "Offer {best.with_commas()} instead"
            </button>
          </div>
        :take_none => <p class="alert warning advice">
          "On these terms, neither this nor a smaller amount would save us money."
        </p>
      }
      <EstimateCard
        title="What it would save us"
        estimate={estimate}
        placing={placing(outlook, use_by, estimate)}
        prices={prices}
        unit={unit}
      />
    } else {
      <div class="card stack">
        <h2>
          "We still need {units(outlook[..12].sum(it => it.uncovered), unit)} in the next 12 months"
        </h2>
        <CoverageStrip outlook={outlook[..12].list()}/>
        <p class="muted">
          "Give a quantity, a date and a collection cost, and we'll show how much of it we could use, and what that would save us."
        </p>
      </div>
    }
  </div>
}
