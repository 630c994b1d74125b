// Says where an offer stands, in words that suit the reader's side of it.
import ../../share/stage { Stage }
import ../../src/offer { Party }

table label(stage: Stage, party: Party) -> Str {
  :waiting      | :staff => "To decide"
  :waiting      | :donor => "With the charity"
  :asked        | :staff => "With the donor"
  :asked        | :donor => "Needs your answer"
  :held         | _      => "On hold"
  :agreed       | _      => "Agreed"
  :received     | _      => "Received"
  :lapsed       | _      => "Lapsed"
  :declined     | _      => "Declined"
  :withdrawn    | _      => "Withdrawn"
  :fell_through | _      => "Fell through"
}

pub view StageBadge(stage: Stage, party: Party) {
  <span
    class="badge stage"
    class.warning={(stage, party) is (:waiting | :held, :staff) | (:asked, :donor)}
    class.success={stage is :agreed | :received}
  >
    {label(stage, party)}
  </span>
}
