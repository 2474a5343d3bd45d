// What claims say of a list of numbers that's in order.

// Whether each number is above all those before it.
pub spec fn is_rising(numbers: [Int]) -> Bool {
  every j in 0..numbers.size {
    every i in 0..j { numbers[i] < numbers[j] }
  }
}

// The same, but a number may be repeated.
pub spec fn never_falls(numbers: [Int]) -> Bool {
  every j in 0..numbers.size {
    every i in 0..j { numbers[i] <= numbers[j] }
  }
}
