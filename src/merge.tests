fn decision(android: Text?, ios: Text?, agreed: Text?) -> Decision {
  decide(Both { android: wording(android), ios: wording(ios) }, wording(agreed))
}

fn wording(text: Text?) -> Wording? { :string(try text) }

test "the side that changed is copied to the other" {
  expect decision("Pay now", "Pay", agreed: "Pay") == :copy_to(:ios)
  expect decision("Pay", "Pay now", agreed: "Pay") == :copy_to(:android)
}

test "a new entry is copied to the side that lacks it" {
  expect decision("Pay", none, agreed: none) == :copy_to(:ios)
  expect decision(none, "", agreed: none) == :copy_to(:android)
}

test "the same change on both sides is no conflict" {
  expect decision("Pay now", "Pay now", agreed: "Pay") == :in_step
  expect decision(none, none, agreed: "Pay") == :in_step
}

test "different wording is a conflict unless just one side changed" {
  expect decision("Pay now", "Send", agreed: "Pay") == :conflict(:both_changed)
  expect decision("Pay", "Send", agreed: none) == :conflict(:never_agreed)
}

test "a removal is neither copied nor undone" {
  expect decision(none, "Pay", agreed: "Pay") == :conflict(:removed_from(:android))
  expect decision("Pay now", none, agreed: "Pay") == :conflict(:removed_from(:ios))
}
