// Where staff accept an open offer, ask for less or decline it.
import calls
import widgets/tabs
import ../../share/amounts { Money, Quantity }
import ../../share/outlook { room_until }
import ../../share/valuation { Advice }
import ../../src/deciding
import ../../src/offers { Review }
import ./layout { Field }
import ./words { money, units }

pub table Choice | label: Str {
  accept         | "Accept"
  ask            | "Ask for less"
  decline        | "Decline"
}

// What staff are about to do. The screen's figures follow it, so they can try a number first.
pub data Intent { choice: Choice, fewer: Quantity? = none }

pub fn Intent.suggested(review: Review) -> Intent {
  if review.summary.stage is :asked {
    return Intent { choice: :ask, fewer: review.summary.quantity }
  }

  match advice_on(review) {
    :take_all => Intent { choice: :accept }
    :take_fewer(best, _) | :fewer_will_do(best, _) => Intent { choice: :ask, fewer: best }
    :take_none => Intent { choice: :decline }
  }
}

pub fn Intent.quantity(self, offered: Quantity) -> Quantity {
  if @choice is :ask { min(offered, @fewer else offered) } else { offered }
}

fn advice_on(review: Review) -> Advice {
  terms = review.terms
  valuation.advise(
    terms.quantity,
    room_until(review.outlook, terms.use_by),
    review.prices,
    terms.collection_cost,
  )
}

pub view DecisionForm(review: Review, edit intent: Intent) {
  live decision = calls.deciding_on(review.standing)
  live summary = review.summary
  live whole_saving: Money = review.standing.value?.saving else 0

  <form
    class="card decision"
    on.submit={
      match @intent.choice {
        :accept => await Server.deciding.accept(@decision.seen, form)
        :ask => await Server.deciding.ask_for_less(@decision.seen, form)
        :decline => await Server.deciding.decline(@decision.seen, form)
      }

      form.reset()
    }
  >
    <h2>"Your decision"</h2>
    if @summary.stage is :asked {
      <p>
        "You've asked for {units(@summary.quantity, @summary.unit)}, and are waiting for the donor."
      </p>
    }
    if @summary.asked_saving is some(then) and @summary.saving is some(now) {
      <p class="hold">
        "Your request for {units(@summary.quantity, @summary.unit)} is on hold. It would have saved {money(then)} when you asked, and now comes to {money(now)}. The donor can't approve it unless that recovers or you ask again."
      </p>
    }
    <AdviceNote advice={advice_on(review)} whole_saving={@whole_saving} unit={@summary.unit}/>
    <tabs.Tabs
      id="decision"
      aria-label="Decision"
      items={Choice.all}
      selected={@intent.choice}
      on.select={@intent.choice = value}
    >
      view label(choice) { {choice.label} }
    </tabs.Tabs>
    <tabs.Panel id="decision" class="stack">
      if @intent.choice is :ask {
        <Field
          label="How many {@summary.unit}"
          hint="Nothing is agreed until the donor approves this number."
          name="quantity"
          inputmode="numeric"
          value={edit @intent.fewer}
          required
        />
      }
      <label>"Message to the donor (optional)" <textarea name="message"></textarea></label>
      match @intent.choice {
        :accept if @whole_saving < 0 => <button class="danger">
          "Accept all {@summary.offered.with_commas()} at a loss"
        </button>
        :accept => <button class="primary">"Accept all {@summary.offered.with_commas()}"</button>
        :ask => <button class="primary">"Send request"</button>
        :decline => <button class="danger">"Decline offer"</button>
      }
    </tabs.Panel>
  </form>
}

view AdviceNote(advice: Advice, whole_saving: Money, unit: Str) {
  match advice {
    :take_all => <p class="alert success advice">"All of this is worth collecting."</p>
    :take_fewer(best, saving) | :fewer_will_do(best, saving) => <p class="alert warning advice">
      "The best amount is {units(best, unit)}, which saves {money(saving)}. The whole offer comes to {money(whole_saving)}."
    </p>
    :take_none => <p class="alert danger advice">"No amount of this would save money."</p>
  }
}
