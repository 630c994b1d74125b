// Where an offer stands today. It's never saved, since holds and lapses come about by themselves.

// An open offer can still be changed, withdrawn or declined, even once it has lapsed. One that's in
// play is open and in date, so it has an estimate, and staff can accept it or ask for less.
pub table Stage | is_open: Bool | is_in_play: Bool {
  waiting       | true          | true
  asked         | true          | true
  held          | true          | true
  agreed        | false         | false
  received      | false         | false
  lapsed        | true          | false
  declined      | false         | false
  withdrawn     | false         | false
  fell_through  | false         | false
}
