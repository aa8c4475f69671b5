test "the peak in decibels is measured from full scale" {
  expect Levels { peak: 8_388_608 }.peak_dbfs() == 0.0
  expect Levels { peak: 4_194_304 }.peak_dbfs().map(level => level.to_fixed(2)) == "-6.02"
  expect Levels {}.peak_dbfs() is none
}
