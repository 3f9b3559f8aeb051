// How large a boat is, or the largest that a berth takes.

pub type Meters = Decimal(2)
pub type Measure = Meters where 0 < it <= 200, "Enter meters, above 0 and up to 200."

pub data Dimensions { length: Measure, beam: Measure, draft: Measure }

pub fn Dimensions.fits(self, room: Dimensions) -> Bool {
  @length <= room.length and @beam <= room.beam and @draft <= room.draft
}

pub fn Dimensions.text(self) -> Text { "{short(@length)} × {short(@beam)} × {short(@draft)} m" }

// Leaves off a last zero, as in 10.5.
pub fn short(meters: Meters) -> Text {
  full: Text = "{meters}"
  Text(full.strip_suffix("0") else full)
}

expect Dimensions { length: 10, beam: 3.45, draft: 1.8 }.text() == "10.0 × 3.45 × 1.8 m"
