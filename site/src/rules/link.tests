test "whatever is drawn reads back from its link" (steps: [u8; 12]) {
  plan: Plan = steps.map(count => Sales(Int(count) % 101 * sales_step))
  expect read(write(plan)) == plan
}

test "a link that's been cut short or tampered with is refused" {
  eleven = "50-".repeat(11)
  expect read(eleven + "5000") is not none
  expect read(eleven + each("", "50-50", "5050", "-50", "51", "lots")) is none
}
