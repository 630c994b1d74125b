// The first screen, which shows everyone what the charity needs.
import icons { Icon }
import ../../src/account
import ../../src/board { Wanted }
import ./shell { WidePage }
import ./words { money, units }

view BoardScreen() at "/" in WidePage {
  live viewer = await Server.account.viewer()
  live goods = await Server.board.list()
  live is_staff = @viewer?.is_staff == true

  <header>
    <h1>"What we need"</h1>
    if @is_staff {
      <a class="button primary" href="/new-good"><Icon name={icons.plus}/>"Add a good"</a>
    }
  </header>
  if @goods.is_empty() { <p class="empty">"Nothing is listed yet."</p> }
  <ul class="goods">
    for wanted in @goods { <GoodCard wanted={wanted} is_staff={@is_staff}/> }
  </ul>
}

view GoodCard(wanted: Wanted, is_staff: Bool) {
  live good = wanted.details

  <li class="card stack">
    <h3>{@good.name}</h3>
    if not @good.is_open { <span class="badge">"Closed"</span> }
    <p class="muted">
      "{units(@good.monthly_use, @good.unit)} a month at {money(@good.prices.unit_price)}"
    </p>
    if is_staff { <a href="/goods/{wanted.id}/edit">"Edit"</a> }
  </li>
}
