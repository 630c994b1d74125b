// The first screen, which shows everyone what the charity needs.
import ../../src/board { Wanted }
import ./shell { WidePage }
import ./words { money, units }

view BoardScreen() at "/" in WidePage {
  live goods = await Server.board.goods()

  <h1>"What we need"</h1>
  if @goods.is_empty() { <p class="empty">"Nothing is listed yet."</p> }
  <ul class="goods">
    for good in @goods { <GoodCard good={good}/> }
  </ul>
}

view GoodCard(good: Wanted) {
  <li class="card stack">
    <h3>{good.name}</h3>
    <p class="muted">
      "{units(good.monthly_use, good.unit)} a month at {money(good.prices.unit_price)}"
    </p>
  </li>
}
