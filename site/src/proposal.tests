import ./samples { closing }

test "a proposal that can't really be made comes with a caution" {
  expect cautions(closing(100, 5, 5), closing(100, 0, 100)) == []
  expect cautions(closing(100, 5, 5), closing(100, 0, 0))[0].contains("no tolerance at all")
  expect cautions(closing(100, 5, 5), closing(100, 0, 101))[0].contains("below zero")
}

test "a band that only shifts is as wide as before" {
  expect band_change(closing(100, 5, 5), closing(100, 0, 10)) == "A band of 10 µm, as wide as now."
}
