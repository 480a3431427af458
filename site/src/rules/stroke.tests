const scale = Scale { top: 5000, step: 50 }

expect scale.mark_at(0.0, 0.0) == Mark { month: 6, value: 0 }
expect scale.mark_at(0.49, 0.506) == Mark { month: 11, value: 2550 }
expect scale.mark_at(1.0, 1.0) == Mark { month: 17, value: 5000 }
expect scale.mark_at(-3.0, 9.0) == Mark { month: 6, value: 5000 }

test "a quick stroke fills in the months between its ends, in either direction" {
  (left, right) = (Mark { month: 7, value: 1000 }, Mark { month: 10, value: 2000 })
  expect scale.line(left, right).map(mark => mark.value) == [1000, 1350, 1650, 2000]
  expect scale.line(right, left) == scale.line(left, right)
}

test "a stroke within one month leaves the value where the pen ended" {
  end = Mark { month: 7, value: 50 }
  expect scale.line(Mark { month: 7, value: 1000 }, end) == [end]
}

expect gesture_of(0.0, 0.0) == :tap and gesture_of(-7.0, 7.0) == :tap
expect gesture_of(10.0, 0.0) == :stroke and gesture_of(-9.0, 8.0) == :stroke
expect gesture_of(0.0, -10.0) == :scroll and gesture_of(8.0, 8.0) == :scroll
