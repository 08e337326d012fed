// The rule by which a stop picks its cause, among sensors' ages and among tasks' delays alike.

// Whether the number at this position is the greatest, and the first among equals.
internal spec fn is_first_greatest(numbers: [Int], position: Int) -> Bool {
  0 <= position < numbers.size and every other, number in numbers {
    number < numbers[position] or (number == numbers[position] and other >= position)
  }
}
