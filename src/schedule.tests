import ./helpers { day }

fn after_all(grades: [Grade]) -> Progress {
  var progress = Progress {}
  for grade in grades { progress = progress.after(grade, day(0)) }
  progress
}

fn gaps(grades: [Grade]) -> List<Int> {
  List.filled_by(grades.size, index => after_all(grades[..index + 1]).gap)
}

test "the gap follows the answers" {
  expect gaps([:good, :good, :good, :good, :good]) == [2, 5, 12, 30, 75]
  expect gaps([:hard, :hard, :hard]) == [1, 2, 3]
  expect gaps([:easy, :easy, :easy]) == [4, 13, 46]
  expect gaps([:good, :good, :good, :again, :good, :good]) == [2, 5, 12, 1, 3, 6]
  expect after_all([:good, :good]).state == :due(day(5))
}

test "the gap stops at ten years" { expect after_all(List.filled(40, Grade.easy)).gap == 3650 }

test "the fifth miss suspends a card, even with right answers between" {
  four: List<Grade> = [:again, :again, :good, :again, :good, :again]
  expect after_all(four).state == :due(day(1))
  expect after_all(four + [:again]).state == :suspended
}

test "misses are forgiven once the card has been learned" {
  four = List.filled(4, Grade.again)
  expect after_all(four + List.filled(8, Grade.good) + four).state == :due(day(1))
}
