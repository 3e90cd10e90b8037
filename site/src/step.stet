// What has been typed and chosen for one step of a method, valid or not.
import ./field { Field }
import ./settling { Keep }

pub table SpeedUnit | label: Str {
  rpm               | "rpm"
  gravity           | "× g"
}

pub data Step {
  key id: Int,
  name: Text = "",
  typed: Map<Field, Text>,
  speed_unit: SpeedUnit = :rpm,
  keep: Keep = :pellet,
}

// The name without the spaces around it, or none if that leaves nothing.
pub fn Step.given_name(self) -> Text? {
  name = @name.trim()
  if name.is_empty() { none } else { name }
}

pub fn Step.title(self, number: Int) -> Text {
  match @given_name() {
    // Trimming leaves rarer spaces, such as a no-break one, and those alone make no title.
    some(name) if not name.is_blank() => "Step {number}: {name}"
    else => "Step {number}"
  }
}
