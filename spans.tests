import ./reading { numbers_in }

test "consecutive numbers are one range, in whatever order they come" {
  expect list([1, 2]) == "1-2"
  expect list([16, 15, 14, 13]) == "13-16"
  expect list([10, 8, 11, 9]) == "8-11"
}

test "a range never spans a gap" {
  expect list([7, 1, 5, 2]) == "1-2, 5, 7"
  expect list([1, 3, 4, 5]) == "1, 3-5"
  expect list([4]) == "4"
}

test "any of the numbers from 1 to 10 read back as themselves" {
  var numbers = List<Int>()
  for number in 1..=10 {
    if each(false, true) { numbers.push(number) }
  }

  expect numbers_in(list(numbers.reversed())) == numbers
}
