// What the fractions and the decimals that `Unit.show` writes mean.
part of units

proof fn fraction_means(whole: Int, above: Int, below: Int) {
  require whole >= 0, above >= 0, below >= 0
  claim meaning(decimal(above) + "/" + decimal(below))
    == Ratio { numerator: above, denominator: below }
  claim meaning(decimal(whole) + "-" + decimal(above) + "/" + decimal(below))
    == Ratio { numerator: whole * below + above, denominator: below }

  cut_join(decimal(above), '/', decimal(below))
  cut_join(decimal(whole) + "-" + decimal(above), '/', decimal(below))
  cut_join(decimal(whole), '-', decimal(above))
}

proof fn decimal_means(whole: Int, digits: Int, places: Int) {
  require whole >= 0, 1 <= places <= 8, 0 <= digits < 10.power(places), digits <= Int.max_value()
  claim meaning(decimal(whole) + "." + zero_padded(digits, places))
    == Ratio { numerator: whole * 10.power(places) + digits, denominator: 10.power(places) }

  number_reads_back(digits, places)
  fits_in_places(digits, places)
}

proof fn fits_in_places(number: Int, places: Int) {
  require places >= 1, 0 <= number < 10.power(places)
  claim decimal(number).size <= places

  if number >= 10 { fits_in_places(number / 10, places - 1) }
}
