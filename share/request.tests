// Staff have asked for 300, with $40 to collect, which would save $1,085. Month 10 is next.
fn effect(quantity: Quantity, use_by: Month, collection_cost: Cost, saving: Money) -> Effect {
  asked = Request { quantity: 300, collection_cost: 40, saving: 1085 }
  asked.effect_of(quantity, use_by, collection_cost, 10, () => saving)
}

test effect {
  300, 10, 40, 1085       => :approves
  300, 69, 0, 2000        => :approves
  300, 12, 40, 1084.99    => :saves_too_little
  300, 12, 40.01, 2000    => :costs_more
  300, 12, 40.01, 1084.99 => :costs_more
  299, 12, 40, 2000       => :only_changes
  301, 12, 900, 2000      => :only_changes
  300, 9, 40, 2000        => :only_changes
  300, 70, 40, 2000       => :only_changes
}
