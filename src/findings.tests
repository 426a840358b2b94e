fn judged(kind: Kind, measured: Amount, leeway: Leeway) -> Finding {
  judge(Measurement { subject: Subject { kind }, rules: [], measured, limit: 10, leeway })
}

test "a limit and a permission's ceiling may each be met exactly" {
  expected: List<Status> = [
    :within,
    :needs_special_permission,
    :needs_special_permission,
    :prohibited,
  ]
  expect [10, 11, 12, 13].map(height => judged(:height, height, :up_to(12)).status) == expected
  expect [10, 9, 8, 7].map(gap => judged(:side_setback, gap, :up_to(8)).status) == expected
}

test "the worst finding decides" {
  fine = judged(:height, 9, :nothing)
  special = judged(:use, 99, :any_amount)
  expect verdict([]) == :allowed and verdict([fine]) == :allowed
  expect verdict([fine, special]) == :needs_special_permission
  expect verdict([special, judged(:height, 11, :nothing), fine]) == :prohibited
}
