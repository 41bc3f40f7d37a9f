// Stack-ups to start from. Between them they show a guaranteed fit, a likely one and a bad one.
import ./chain { Direction }
import ./sheet { Id, Row, Sheet }

pub const fixture = Sheet {
  title: "Implant test fixture",
  smallest_gap: "0.060",
  largest_gap: "0.250",
  rows: [
    row(0, "Fixture pocket", :opens, "48.000", "0.050", "0.010"),
    row(1, "Base plate", :closes, "10.000", "0.015", "0.015"),
    row(2, "Load cell", :closes, "14.000", "0.010", "0.030"),
    row(3, "Implant holder", :closes, "12.000", "0.000", "0.020"),
    row(4, "Platen", :closes, "8.000", "0.010", "0.010"),
    row(5, "Ground shim", :closes, "3.900", "0.005", "0.005"),
  ],
}

const gearbox = Sheet {
  title: "Gearbox shaft end float",
  smallest_gap: "0.100",
  largest_gap: "0.300",
  rows: [
    row(0, "Housing", :opens, "82.000", "0.080", "0.080"),
    row(1, "Gasket", :opens, "0.500", "0.050", "0.050"),
    row(2, "Cover spigot", :closes, "6.000", "0.030", "0.030"),
    row(3, "Front bearing", :closes, "15.000", "0.000", "0.120"),
    row(4, "Shaft shoulders", :closes, "46.350", "0.040", "0.040"),
    row(5, "Rear bearing", :closes, "15.000", "0.000", "0.120"),
  ],
}

const dowel = Sheet {
  title: "Press-fit dowel",
  smallest_gap: "-0.030",
  largest_gap: "-0.005",
  rows: [
    row(0, "Reamed hole", :opens, "6.000", "0.012", "0.000"),
    row(1, "Dowel", :closes, "6.019", "0.008", "0.000"),
  ],
}

pub const all: List<Sheet> = [fixture, gearbox, dowel]

fn row(id: Id, name: Str, direction: Direction, size: Str, over: Str, under: Str) -> Row {
  Row { id, name, direction, size, over, under }
}
