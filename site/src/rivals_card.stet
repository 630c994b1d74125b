// Warns staff of what agreeing one offer would cost the others.
import ../../share/amounts { Quantity }
import ../../src/offers { Summary }
import ../../src/rivals
import ./words { money, units }

pub view RivalsCard(summary: Summary, quantity: Quantity) {
  live found = Server.rivals.list(summary.id, quantity)

  if @found is some(found) and not found.is_empty() {
    <div class="card stack">
      <h2>"Other offers want these months"</h2>
      <ul class="list rivals">
        for rival in found {
          <li>
            <div>
              <a href="/offers/{rival.id}">
                "{rival.donor}, {units(rival.quantity, summary.unit)}"
              </a>
              <small>
                "Its saving would fall from {money(rival.saving_now)} to {money(rival.saving_after)}."
              </small>
              if rival.is_asked {
                <small class="warning">
                  "You've asked for it, so its donor could still approve."
                </small>
              } else if rival.use_by < summary.use_by {
                <small class="warning">"Its date is sooner, so consider it first."</small>
              }
            </div>
          </li>
        }
      </ul>
    </div>
  }
}
