// Parts and sheets that several tests use.
import ./chain { Length, Part }
import ./sheet { Row, Sheet }

pub fn opening(size: Length, over: Length, under: Length) -> Part {
  Part { direction: :opens, size, over, under }
}

pub fn closing(size: Length, over: Length, under: Length) -> Part {
  Part { direction: :closes, size, over, under }
}

// A pocket with five parts stacked in it. Its bands are 60, 30, 40, 20, 20 and 10 microns wide.
pub fn fixture() -> List<Part> {
  [
    opening(48_000, 50, 10),
    closing(10_000, 15, 15),
    closing(14_000, 10, 30),
    closing(12_000, 0, 20),
    closing(8_000, 10, 10),
    closing(3_900, 5, 5),
  ]
}

// A thin shim, which lies in a pocket with a block.
pub fn shimmed(block: Str = "19.900", shim: Str = "0.050", tolerance: Str = "0.005") -> Sheet {
  rows = [
    Row { id: 0, name: "Pocket", direction: :opens, size: "20.000", over: "0.020", under: "0.020" },
    Row { id: 1, name: "Block", size: block, over: "0.015", under: "0.015" },
    Row { id: 2, name: "Shim", size: shim, over: tolerance, under: tolerance },
  ]
  Sheet { rows, smallest_gap: "0.000", largest_gap: "0.300" }
}

// Two of its bands are an odd number of microns wide, so their middles aren't whole.
pub const odd_bands = Sheet {
  smallest_gap: "0.050",
  largest_gap: "0.111",
  rows: [
    Row {
      id: 0,
      name: "A",
      direction: :opens,
      size: "20.100",
      over: "0.025",
      under: "0.000",
      is_fixed: true,
    },
    Row { id: 1, name: "B", size: "10.000", over: "0.000", under: "0.015" },
    Row { id: 2, name: "C", size: "10.000", over: "0.020", under: "0.020" },
  ],
}

pub const pin_in_hole = Sheet {
  title: "Pin in a hole",
  smallest_gap: "0.010",
  largest_gap: "0.060",
  rows: [
    Row { id: 0, name: "Hole", direction: :opens, size: "12.000", over: "0.018", under: "0.000" },
    Row { id: 1, name: "Pin", size: "12.000", over: "0.010", under: "0.010" },
  ],
}

// Its load cell and its bearing are bought.
pub const knee = Sheet {
  title: "Knee fixture",
  smallest_gap: "0.050",
  largest_gap: "0.300",
  rows: [
    Row { id: 0, name: "Pocket", direction: :opens, size: "62.000", over: "0.100", under: "0.000" },
    Row { id: 1, name: "Base plate", size: "12.700", over: "0.025", under: "0.025" },
    Row { id: 2, name: "Load cell", size: "19.050", over: "0.050", under: "0.050", is_fixed: true },
    Row { id: 3, name: "Holder", size: "9.525", over: "0.025", under: "0.025" },
    Row { id: 4, name: "Bearing", size: "15.000", over: "0.000", under: "0.120", is_fixed: true },
    Row { id: 5, name: "Shim", size: "5.600", over: "0.020", under: "0.020" },
  ],
}

// The knee fixture, as the page wrote it before a part could be fixed.
pub const older_knee = `{"title":"Knee fixture","rows":[`
  + `{"id":0,"name":"Pocket","direction":"opens","size":"62.000","over":"0.100","under":"0.000"},`
  + `{"id":1,"name":"Base plate","direction":"closes","size":"12.700","over":"0.025","under":"0.025"},`
  + `{"id":2,"name":"Load cell","direction":"closes","size":"19.050","over":"0.050","under":"0.050"},`
  + `{"id":3,"name":"Holder","direction":"closes","size":"9.525","over":"0.025","under":"0.025"},`
  + `{"id":4,"name":"Bearing","direction":"closes","size":"15.000","over":"0.000","under":"0.120"},`
  + `{"id":5,"name":"Shim","direction":"closes","size":"5.600","over":"0.020","under":"0.020"}`
  + `],"smallest_gap":"0.050","largest_gap":"0.300"}`
