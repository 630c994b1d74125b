import test_tabs { open_tab }
import server/scenarios
import ./account { join_by_form }
import ./main { play }

with scenarios, test_tabs

test "a new appeal's board is empty, and needs no account" {
  play(() => {
    tab = open_tab("/")
    expect tab.is_visible("Nothing is listed yet.") and tab.is_visible("Sign in or join")
  })
}

test "a visitor joins, and a sign-out clears every tab" {
  play(() => {
    tab = open_tab("/account")
    join_by_form(tab, "ann")
    expect tab.is_visible("Your account")
    open_tab("/").click("Sign out")
    expect tab.is_visible("Sign in") and not tab.is_visible("ann")
  })
}
