// People read millimeters, and the rules work in microns. This writes the one as the other, and
// number_fields.stet reads what people type.
pub type Millimeters = Decimal(3)

// How a length is written in a field.
pub fn entry(microns: Int) -> Text {
  claim result == fixed_point_text(microns, 3)

  Millimeters.units(microns).text()
}

// How a length is shown, with a real minus sign.
pub fn mm(microns: Int) -> Text { entry(microns).replace("-", "−") }
