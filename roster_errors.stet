// Why a roster refuses an emblem.

part of emblems

// Names the nearest emblem that a refused one clashes with. Its position counts from 0, in the
// reserved list if is_reserved, and otherwise among the members.
pub data Clash { nearest: Emblem, distance: Int, is_reserved: Bool, position: Size }

pub Clash is Shown {
  fn text(self) -> Text {
    kind = if @is_reserved { "reserved emblem" } else { "member" }
    "the emblem clashes at distance {@distance} with {kind} {@position + 1}:\n{@nearest}"
  }
}

// Each position is that of the refused emblem, in the list that it was given in.
pub type StartError =
  | reserved_of_another_template(position: Size)
  | member_of_another_template(position: Size)
  | member_clashes(position: Size, clash: Clash)

pub StartError is Shown {
  fn text(self) -> Text {
    match self {
      :reserved_of_another_template(at) =>
        "reserved emblem {at + 1} comes from a different template"
      :member_of_another_template(at) => "member {at + 1} comes from a different template"
      :member_clashes(at, clash) => "member {at + 1} is refused, since {clash}"
    }
  }
}
