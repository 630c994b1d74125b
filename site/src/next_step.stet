// What happens next to an offer, and what the reader can do about it, unless it's theirs to decide.
import calls
import widgets/dialog
import ../../share/stage { Stage }
import ../../src/deciding
import ../../src/giving
import ../../src/offer { Party }
import ../../src/offers { Review }
import ./words { units }

pub view NextStep(review: Review) {
  live stage = review.summary.stage
  live amount = units(review.summary.quantity, review.summary.unit)

  <div class="card stack next-step">
    <h2>{heading(@stage, @amount)}</h2>
    <p>{explanation(@stage, review.summary.party)}</p>
    match review.summary.party {
      :donor => <DonorButtons review={review}/>
      :staff => <StaffButtons review={review}/>
    }
  </div>
}

fn heading(stage: Stage, amount: Str) -> Text {
  match stage {
    :waiting => "We're looking at it"
    :asked => "Could you give {amount} instead?"
    :held => "Our request for {amount} is on hold"
    :agreed => "{amount} agreed"
    :received => "{amount} received"
    :lapsed => "This offer has lapsed"
    :declined => "This offer was declined"
    :withdrawn => "This offer was withdrawn"
    :fell_through => "This gift fell through"
  }
}

table explanation(stage: Stage, party: Party) -> Str {
  :waiting  | _      => "Staff will accept it, decline it or ask for a smaller amount."
  :asked    | _      => "A smaller amount is only agreed if you approve it."
  :held     | _      => "Our needs have changed, so staff will look at your offer again."
  :agreed   | :donor => "Thank you. Staff will be in touch to arrange the handover."
  :agreed   | :staff => "Arrange the handover with the donor, and record it here."
  :received | :donor => "Your gift has arrived. Thank you!"
  :received | :staff => "There's nothing more to do."
  :lapsed   | :donor => "It's too late to use it by its date. If you have fresher stock, change the offer."
  :lapsed   | :staff => "It's too late to use it by its date, unless the donor gives a later one."
  _         | _      => "It doesn't count toward the appeal."
}

view DonorButtons(review: Review) {
  live decision = calls.deciding_on(review.standing)
  live summary = review.summary

  if @summary.stage is :asked {
    if review.history.last() is some(request) and not request.message.is_blank() {
      <blockquote class="message">{request.message}</blockquote>
    }
    <button class="primary" on.click={await Server.giving.approve(@decision.seen)}>
      "Approve {units(review.standing.quantity, @summary.unit)}"
    </button>
  }
  if @summary.stage is :asked | :held {
    <button on.click={await Server.giving.keep_whole(@decision.seen)}>
      "No, it has to be all {@summary.offered.with_commas()}"
    </button>
  }
  if @summary.stage.is_open {
    <div class="row">
      <a class="button" href="/offers/{@summary.id}/edit">"Change offer"</a>
      <button
        class="ghost"
        on.click={
          if await dialog.confirm(
            "Withdraw this offer?",
            accept: "Withdraw it",
            is_destructive: true,
          ) {
            await Server.giving.withdraw(@decision.seen)
          }
        }
      >
        "Withdraw"
      </button>
    </div>
  }
}

view StaffButtons(review: Review) {
  live decision = calls.deciding_on(review.standing)

  match review.summary.stage {
    :agreed => {
      <button class="primary" on.click={await Server.deciding.set_received(@decision.seen, true)}>
        "It has arrived"
      </button>
      <button
        on.click={
          detail = "Its months will go to other gifts. This can't be undone."
          if await dialog.confirm(
            "Has this gift fallen through?",
            detail: detail,
            accept: "It has",
            is_destructive: true,
          ) {
            await Server.deciding.cancel(@decision.seen)
          }
        }
      >
        "It fell through"
      </button>
    }
    :received => <button on.click={await Server.deciding.set_received(@decision.seen, false)}>
      "It hasn't arrived yet"
    </button>
    :lapsed => <button on.click={await Server.deciding.decline(@decision.seen)}>
      "Decline offer"
    </button>
    else => {}
  }
}
