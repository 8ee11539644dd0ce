// What each form of number that `Unit.show` writes means.
part of units

proof fn whole_number_means(whole: Int) {
  require whole >= 0
  claim meaning(decimal(whole)) == Ratio { numerator: whole, denominator: 1 }

  decimal_back(whole)
  only_digits(whole)
  cut_join(decimal(whole), '/', [])
  cut_join(decimal(whole), '.', [])
}

proof fn fraction_means(whole: Int, above: Int, below: Int) {
  require whole >= 0, above >= 0, below >= 0
  claim meaning(decimal(above) + "/" + decimal(below))
    == Ratio { numerator: above, denominator: below }
  claim meaning(decimal(whole) + "-" + decimal(above) + "/" + decimal(below))
    == Ratio { numerator: whole * below + above, denominator: below }

  decimal_back(whole)
  decimal_back(above)
  decimal_back(below)
  only_digits(whole)
  only_digits(above)
  cut_join(decimal(above), '/', decimal(below))
  cut_join(decimal(above), '-', [])
  cut_join(decimal(whole) + "-" + decimal(above), '/', decimal(below))
  cut_join(decimal(whole), '-', decimal(above))
}

proof fn decimal_means(whole: Int, digits: Int, places: Int) {
  require whole >= 0, 1 <= places <= 8, 0 <= digits < 10.power(places), digits <= Int.max_value()
  claim meaning(decimal(whole) + "." + zero_padded(digits, places))
    == Ratio { numerator: whole * 10.power(places) + digits, denominator: 10.power(places) }

  decimal_back(whole)
  only_digits(whole)
  number_reads_back(digits, places)
  fits_in_places(digits, places)
  prove zero_padded(digits, places).size == places
  prove value_of_digits(zero_padded(digits, places), 10) == digits
  cut_join(decimal(whole) + "." + zero_padded(digits, places), '/', [])
  cut_join(decimal(whole), '.', zero_padded(digits, places))
}

proof fn only_digits(number: Int) {
  require number >= 0
  claim every byte in decimal(number) { '0' <= byte <= '9' }
}

proof fn fits_in_places(number: Int, places: Int) {
  require places >= 1, 0 <= number < 10.power(places)
  claim decimal(number).size <= places

  if number >= 10 { fits_in_places(number / 10, places - 1) }
}
