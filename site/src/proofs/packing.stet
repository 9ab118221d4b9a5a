part of packing

proof fn one_comes_back(number: Int, later: [u8]) {
  require is_packable(number), (bytes_of(folded(number)) + later).size <= Size.max_items()
  claim first_number(bytes_of(folded(number)) + later)
    == some((number, bytes_of(folded(number)).size))
}

proof fn all_come_back(numbers: [Int]) {
  require every number in numbers { is_packable(number) }
  require packed(numbers).size <= Size.max_items()
  claim numbers_of(packed(numbers)) == numbers
  decreases numbers.size

  if numbers.size > 0 {
    prove packed(numbers) == bytes_of(folded(numbers[0])) + packed(numbers[1..])
    all_come_back(numbers[1..])
    one_comes_back(numbers[0], packed(numbers[1..]))
  }
}
