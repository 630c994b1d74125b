// The screens where staff add a good and edit one.
import editing { Draft }
import router
import ../../src/account
import ../../src/goods { Details }
import ./layout { Field }
import ./shell { NarrowPage }

view NewGood() at "/new-good" in NarrowPage {
  live viewer = await Server.account.viewer()
  var draft = Draft<Details>.blank()

  <title>"Add a good"</title>
  if @viewer?.is_staff != true {
    <h1>"Only staff can add goods."</h1>
  } else {
    <hgroup>
      <h1>"Add a good"</h1>
      <p>
        "List only what you'd otherwise buy. Every offer is valued by these figures, and anyone can see them."
      </p>
    </hgroup>
    <form
      class="card"
      edits={edit @draft}
      key={1}
      on.submit={
        _ = await Server.goods.add(form)
        router.push("/")
      }
    >
      <GoodFields good={edit @draft}/>
      <Buttons label="Add to the board"/>
    </form>
  }
}

view EditGood(id: Text) at "/goods/{id}/edit" in NarrowPage {
  live saved = await Server.goods.details(id)
  var draft = Draft.of(@saved)

  <title>"Edit {@saved.name}"</title>
  <hgroup>
    <h1>"Edit {@saved.name}"</h1>
    <p>"New prices change the value of every gift. A new monthly use applies from next month."</p>
  </hgroup>
  <form
    class="card"
    edits={edit @draft}
    key={id}
    on.submit={
      await Server.goods.update(id, form)
      router.push("/")
    }
  >
    <GoodFields good={edit @draft}/>
    <label>
      <input type="checkbox" role="switch" checked={edit @draft.is_open}/>
      "Open to new offers"
    </label>
    <Buttons label="Save"/>
  </form>
}

view GoodFields(edit good: Draft<Details>) {
  <Field label="Name" value={edit @good.name} placeholder="Long-grain rice, 5 lb" required/>
  <div class="field-pair">
    <Field
      label="Unit"
      hint="As a plural, such as bags or cases."
      value={edit @good.unit}
      required
    />
    <Field
      label="Monthly use"
      hint="How many units you get through."
      inputmode="numeric"
      value={edit @good.monthly_use}
      required
    />
    <Field
      label="Unit price ($)"
      hint="What you'd pay, and not its retail value."
      inputmode="decimal"
      value={edit @good.prices.unit_price}
      required
    />
    <Field
      label="Monthly storage cost ($)"
      hint="To keep one unit for one month."
      inputmode="decimal"
      value={edit @good.prices.storage_cost}
      required
    />
  </div>
  <label>
    "What donors should know (optional)"
    <textarea value={edit @good.description} placeholder="Any brand, unopened."></textarea>
  </label>
}

view Buttons(label: Str) {
  <footer>
    <button class="primary">{label}</button>
    <button type="button" on.click={router.push("/")}>"Cancel"</button>
  </footer>
}
