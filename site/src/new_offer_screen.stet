// Where a donor makes an offer, which is valued as they type.
import editing { Draft }
import router
import widgets/toasts
import ../../src/account
import ../../src/board
import ../../src/giving { Item }
import ../../src/offer { Terms }
import ./offer_preview { Preview }
import ./renaming { renaming_guard }
import ./shell { WidePage }
import ./terms_fields { TermsFields }

view NewOffer(id: Text) at "/goods/{id}/offer" in WidePage {
  live donor = await Server.account.my_name()
  live wanted = await Server.board.wanted(id)
  live good = @wanted.details
  live guard = renaming_guard(Item { good_id: id, name: @good.name, unit: @good.unit })
  var draft = Draft<Terms>.blank()

  <title>"Offer {@good.name}"</title>
  <hgroup><h1>{@good.name}</h1><p>{@good.description}</p></hgroup>
  if not @good.is_open {
    <p class="alert warning">"We're no longer taking offers of this."</p>
  }
  <div class="workbench">
    <form
      class="card"
      edits={edit @draft}
      key={id}
      on.submit={
        offer_id = await Server.giving.make_offer(@guard.seen, form) catch error {
          fail @guard.noted(error)
        }
        toasts.show("Thank you. Your offer has been sent.", kind: :success)
        router.push("/offers/{offer_id}")
      }
    >
      <h2>"An offer from {@donor}"</h2>
      <TermsFields terms={edit @draft} outlook={@wanted.outlook} unit={@good.unit} guard={@guard}/>
      <footer>
        <button class="primary">"Send offer"</button>
        <button type="button" on.click={router.push("/")}>"Cancel"</button>
      </footer>
    </form>
    <Preview terms={edit @draft} outlook={@wanted.outlook} prices={@good.prices} unit={@good.unit}/>
  </div>
}
