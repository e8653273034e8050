import ../rules/helpers { at_home, march }

test "a night is squeezed, and the office hours on each side are to scale" {
  axis = Axis.squeezed(at_home(), march("02 15:00"), march("03 11:00"), march("03 11:00"))
  places = ["02 16:00", "02 17:00", "03 09:00", "03 12:00"].map(it => axis.percent_at(march(it)))
  expect places.map(it => it.to_fixed(0)) == ["18", "36", "64", "100"]
}

test "a far deadline leaves most of the chart to the history" {
  axis = Axis.squeezed(at_home(), march("02 09:00"), march("02 10:00"), march("27 10:00"))
  expect axis.percent_at(march("02 10:00")).to_fixed(0) == "84"
}

test "pointing at a minute finds that minute" (length: u16, tail: u16, offset: u16) {
  from = march("02 15:00")
  axis = Axis.squeezed(at_home(), from, from + length, from + length + tail)
  expect axis.minute_at(axis.percent_at(from + offset)) == min(from + offset, axis.until())
}

expect Axis.to_scale(0, 100).rows_for([0, 1, 2, 3, 10], 5.0, 3) == [0, 1, 2, 2, 0]
