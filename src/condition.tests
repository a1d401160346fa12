import ./raws { Span }

fn condition_of(tests: [(Subject, Int, Int)]) -> Condition {
  var condition = Condition.always()
  for (subject, first, last) in tests {
    condition.restrict(subject, RawSet.of(Span { first, last }))
  }

  condition
}

test "conditions that want different values of one subject exclude each other" {
  left = condition_of([(:mode, 0, 1), (:field(0), 0, 3)])
  expect left.example_with(condition_of([(:field(0), 4, 7)])) is none
  expect left.example_with(condition_of([(:field(0), 0, 3), (:mode, 2, 2)])) is none
}

test "conditions on different subjects can hold together" {
  both = condition_of([(:field(0), 1, 1)]).example_with(condition_of([(:field(1), 2, 2)]))
  expect both is some(situation) and situation.values.values() == [1, 2]
}

test "two conditions can hold together if they have one value in common" {
  both = condition_of([(:field(0), 0, 4)]).example_with(condition_of([(:field(0), 4, 7)]))
  expect both is some(situation) and situation.values.values() == [4]
}

test "a condition that contradicts itself excludes everything" {
  expect condition_of([(:mode, 0, 0), (:mode, 1, 1)]).example_with(Condition.always()) is none
}
