// Staff can change a good's name or unit while a donor is typing, and 300 bags of rice mustn't then
// be sent as 300 tons of soap. There are three ways for that to happen, and this stops each.
//
// - The form stays open. Its call sends `seen`, which is what the typing was for, and the server
//   refuses it if the good has changed. The call's failure goes through `noted`, so that the next
//   press isn't refused too.
// - The donor comes back to the form, and Stet puts their typing back. It only does that in a field
//   of the same name, so each name ends with `suffix`. Typing for another good is only quoted.
// - They type both before and after a rename, and come back. The fields' names are then right for
//   only some of that typing. But Stet only quotes a form if one of its input handlers has changed
//   a list, and `note_typing` changes one in just this case.
import calls { CallError, Seen }
import ../../src/giving { Item }

// `calls.deciding_on` won't do, since it takes a change that comes with signing in again for the
// donor's own.
pub helper renaming_guard(item: Item) {
  var typed_for: List<Item> = [item]  // This has to be a list, for the last reason above.
  pub live suffix: Text = "{item.unit} of {item.name}"

  // allow(unchecked-edit): If any typing was for something else, the server refuses it and says so.
  pub live seen = Seen.of(@typed_for.first_where(it => it != item) else item)

  pub fn note_typing() {
    if not @typed_for.has(item) { @typed_for.push(item) }
  }

  pub fn noted(error: CallError) -> CallError {
    if error.code == "good_changed" { @typed_for = [item] }
    error
  }
}

// Tells the guard of any typing in the fields inside it.
pub view Guarded(guard: renaming_guard, children: view()) {
  <div class="guarded" style.display="contents" on.input={guard.note_typing()}>children()</div>
}
