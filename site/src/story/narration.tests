import ../rules/company { Company }

fn out_of_1000(returns: Int) -> Rate? { Rate.of(returns, 1000) }

expect mood_of(out_of_1000(100)) == :delighted and mood_of(out_of_1000(101)) == :uneasy
expect mood_of(out_of_1000(140)) == :worried
expect mood_of(out_of_1000(180)) == :worried and mood_of(out_of_1000(181)) == :alarmed
expect mood_of(out_of_1000(211)) == :panicked and mood_of(none) == :baffled

test "nobody repeats a remark, even in a year of one mood" {
  steady = List.filled(18, out_of_1000(140))
  said = List.filled_by(12, i => remark(steady, i + 6)).filter_map(it => it?.words)
  expect said.size == 4 and Set.of(said).size == 4
}

test "the account still reads properly when sales stop, and when they start again" {
  whole = Company([0, 0, 0, 0, 0, 0, 1000, 1000, 0, 0, 0, 0])
  expect account(Books(whole, 6))
    == "Nothing was sold, and 136 came back. All of those were bought in earlier months, including 55 in December."
  expect account(Books(whole, 11)) == "Nothing was sold, and none came back."
  expect account(Books(whole, 12)).ends_with(" came back. They were all bought this month.")
}

test "a month's own buyers aren't named among the earlier months" {
  told = account(Books(Company([0, 0, 50, 5000, 0, 0, 0, 0, 0, 0, 0, 0]), 9))
  expect told.ends_with(" of those were bought in earlier months.")
}
