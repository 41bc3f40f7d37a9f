// Parts for the tests to share.
import ./chain { Length, Part }

pub fn opening(size: Length, over: Length, under: Length) -> Part {
  Part { direction: :opens, size, over, under }
}

pub fn closing(size: Length, over: Length, under: Length) -> Part {
  Part { direction: :closes, size, over, under }
}

// A pocket with five parts stacked in it. Its bands are 60, 30, 40, 20, 20 and 10 microns wide.
pub fn fixture() -> List<Part> {
  [
    opening(48_000, 50, 10),
    closing(10_000, 15, 15),
    closing(14_000, 10, 30),
    closing(12_000, 0, 20),
    closing(8_000, 10, 10),
    closing(3_900, 5, 5),
  ]
}
