// The first screen, which shows everyone what the charity still needs.
import icons { Icon }
import ../../share/amounts { Money }
import ../../src/account
import ../../src/board { Board, Wanted }
import ./need_chart { CoverageStrip }
import ./shell { WidePage }
import ./words { money, units, whole_money }

view BoardScreen() at "/" in WidePage {
  live viewer = await Server.account.viewer()
  live overview = await Server.board.overview()
  live is_staff = @viewer?.is_staff == true
  live most_needed_first =
    @overview.goods.sorted_by(it => (not it.details.is_open, -left_to_buy(it)))

  <Hero overview={@overview}/>
  <header>
    <hgroup>
      <h2>"What we need"</h2>
      <p>
        "Each bar is one of the next 12 months, and fills as gifts cover it. {words.short_dates_welcome}"
      </p>
    </hgroup>
    if @is_staff {
      <a class="button primary" href="/new-good"><Icon name={icons.plus}/>"Add a good"</a>
    }
  </header>
  if @overview.goods.is_empty() {
    <div class="empty"><Icon name={icons.package_open}/><p>"Nothing is listed yet."</p></div>
  }
  <ul class="goods">
    for wanted in @most_needed_first { <GoodCard wanted={wanted} is_staff={@is_staff}/> }
  </ul>
}

fn still_needed(wanted: Wanted) -> Int { wanted.outlook.sum(it => it.uncovered) }
fn left_to_buy(wanted: Wanted) -> Money { wanted.details.prices.unit_price * still_needed(wanted) }

view Hero(overview: Board) {
  <div class="hero">
    <div class="stack">
      <p class="eyebrow">"Year-end appeal"</p>
      <h1>"Give us what we'd otherwise have to buy."</h1>
      <p>
        "Offer your surplus stock, and see straight away how much we could use before its date, and what that would really save us."
      </p>
    </div>
    <dl>
      <div class="lead">
        <dt>"Saved by agreed gifts, after collection and storage"</dt>
        <dd>{whole_money(overview.saving)}</dd>
      </div>
      <div><dt>"Gifts agreed"</dt><dd>{overview.gift_count.with_commas()}</dd></div>
      <div>
        <dt>"Left to buy in 12 months"</dt>
        <dd>{whole_money(overview.goods.filter(it => it.details.is_open).sum(left_to_buy))}</dd>
      </div>
    </dl>
  </div>
}

view GoodCard(wanted: Wanted, is_staff: Bool) {
  live good = wanted.details
  live needed = still_needed(wanted)

  <li class="card">
    <div>
      <h3>{@good.name}</h3>
      <p class="rate muted">
        "We buy {units(@good.monthly_use, @good.unit)} a month at {money(@good.prices.unit_price)}"
      </p>
    </div>
    <p class="description">{@good.description}</p>
    <CoverageStrip outlook={wanted.outlook}/>
    <div class="row">
      if not @good.is_open {
        <span class="badge needed">"Closed"</span>
      } else if @needed == 0 {
        <span class="badge success needed">"Covered for a year"</span>
      } else {
        <p class="needed"><strong>{units(@needed, @good.unit)}</strong>" to go"</p>
      }
      if is_staff {
        <a class="button end" href="/goods/{wanted.id}/edit" aria-label="Edit {@good.name}">
          "Edit"
        </a>
      } else {
        <a
          class="button end"
          class.primary={@needed > 0}
          href="/goods/{wanted.id}/offer"
          aria-label="Offer {@good.name}"
        >
          "Offer"
        </a>
      }
    </div>
  </li>
}
