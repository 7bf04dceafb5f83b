// Checks a number that the planner gave against the range of its unit.

import ./units { Bearing, Coordinate, Height, Kilograms, Length, Seconds, Speed, Time, full_turn }

// A number in a plan that isn't from `least` to `most`.
pub data OutOfRange {
  item: Item,
  // As the planner writes it, such as "pickup.point.x".
  field: Text,
  value: Int,
  least: Int,
  most: Int,
}

// Something in a plan, with its position in its list.
pub type Item =
  | crane(Size)
  | reach_row(CraneRow)
  | clearance
  | corner(AreaCorner)
  | truck(Size)
  | lift(Size)
  | stoppage(Size)
  | berth(Size)
  | gate_closure(Size)

pub data CraneRow { crane: Size, row: Size }
pub data AreaCorner { area: Size, corner: Size }

pub OutOfRange is Shown {
  fn text(self) -> Text {
    allowed = if @most == Int.max_value() {
      "at least {@least}"
    } else {
      "from {@least} to {@most}"
    }

    "{@item}'s {@field} is {@value}, and has to be {allowed}"
  }
}

Item is Shown {
  fn text(self) -> Text {
    match self {
      :crane(crane) => "crane {crane}"
      :reach_row(at) => "crane {at.crane}'s reach row {at.row}"
      :clearance => "the clearance"
      :corner(at) => "forbidden area {at.area}'s corner {at.corner}"
      :truck(truck) => "truck {truck}"
      :lift(lift) => "lift {lift}"
      :stoppage(stoppage) => "stoppage {stoppage}"
      :berth(berth) => "berth {berth}"
      :gate_closure(closure) => "gate closure {closure}"
    }
  }
}

// These have to be just the types' own ranges, or the claims in draft.stet aren't proved.

pub fn Item.coordinate(self, field: Str, value: Int) -> Coordinate {
  @in_range(field, value, -10_000_000_000, 10_000_000_000)
}

pub fn Item.length(self, field: Str, value: Int) -> Length { @in_range(field, value, 0, 1_000_000) }

pub fn Item.height(self, field: Str, value: Int) -> Height {
  @in_range(field, value, -1_000_000, 1_000_000)
}

pub fn Item.kilograms(self, field: Str, value: Int) -> Kilograms {
  @in_range(field, value, 0, Int.max_value())
}

pub fn Item.bearing(self, field: Str, value: Int) -> Bearing {
  @in_range(field, value, 0, full_turn - 1)
}

pub fn Item.speed(self, field: Str, value: Int) -> Speed { @in_range(field, value, 1, 1_000_000) }

pub fn Item.seconds(self, field: Str, value: Int) -> Seconds {
  @in_range(field, value, 1, 10_000_000_000)
}

pub fn Item.time(self, field: Str, value: Int) -> Time {
  @in_range(field, value, 0, 10_000_000_000)
}

pub fn Item.position(self, field: Str, value: Int) -> Size { @in_range(field, value, 0, 1 << 56) }

fn Item.in_range(self, field: Str, value: Int, least: Int, most: Int) -> Int {
  claim succeeds == (least <= value <= most)
  claim if succeeds { result == value }

  if not least <= value <= most { fail OutOfRange { item: self, field, value, least, most } }
  value
}
