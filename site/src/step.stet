// What has been typed and chosen for one step of a method, valid or not.
import ./field { Field }
import ./settling { Keep }

pub table SpeedUnit | label: Str {
  rpm               | "rpm"
  gravity           | "× g"
}

pub data Step {
  key id: Int,
  name: Text = "",
  typed: Map<Field, Text>,
  speed_unit: SpeedUnit = :rpm,
  keep: Keep = :pellet,
}

pub fn Step.title(self, number: Int) -> Text {
  if @name.is_blank() { "Step {number}" } else { "Step {number}: {@name.trim()}" }
}
