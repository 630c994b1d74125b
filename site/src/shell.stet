// The bar along the top, and the two widths of page that go under it.
import avatar { Avatar }
import icons { Icon }
import router
import ../../src/account
import ../../src/offers
import ./layout { Layout }

view Shell(children: view()) in Layout {
  live viewer = await Server.account.viewer()

  task live {
    run while @viewer is not none

    await Server.follow_changes()
  }

  <div class="shell">
    <header>
      <a class="brand" href="/"><Icon name={icons.hand_heart}/>"Gifts Worth Collecting"</a>
      if @viewer is some(viewer) {
        <nav>
          <a href="/" aria-current={if is_in("") or is_in("goods") { "page" }}>
            <Icon name={icons.layout_grid}/>"Board"
          </a>
          <OffersLink/>
          if viewer.is_staff {
            <a href="/storeroom" aria-current={if is_in("storeroom") { "page" }}>
              <Icon name={icons.warehouse}/>"Storeroom"
            </a>
            <a href="/savings" aria-current={if is_in("savings") { "page" }}>
              <Icon name={icons.piggy_bank}/>"Savings"
            </a>
            <a href="/people" aria-current={if is_in("people") { "page" }}>
              <Icon name={icons.users}/>"People"
            </a>
          }
        </nav>
        <div class="row end">
          <a class="account-link" href="/account" aria-label="Account of {viewer.name}">
            <Avatar name={viewer.name}/>
            <span class="wide-only">{viewer.name}</span>
          </a>
          <button
            class="ghost icon"
            aria-label="Sign out"
            data-tip="Sign out"
            on.click={Server.sign_out("/")}
          >
            <Icon name={icons.log_out}/>
          </button>
        </div>
      } else {
        <a class="button end" href="/offers">"Sign in or join"</a>
      }
    </header>
    children()
  </div>
}

view OffersLink() {
  live count = Server.offers.count_to_answer()

  <a href="/offers" aria-current={if is_in("offers") { "page" }}>
    <Icon name={icons.inbox}/>
    <span>
      "Offers"
      if @count is some(count) and count > 0 {
        <span class="to-answer">"{count}"</span><span class="sr-only">" to answer"</span>
      }
    </span>
  </a>
}

fn is_in(section: Str) -> Bool { (router.segments().first() else "") == section }

pub view WidePage(children: view()) in Shell { <main class="flow">children()</main> }
pub view NarrowPage(children: view()) in Shell { <main class="flow narrow">children()</main> }
