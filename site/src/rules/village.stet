import ./depth { Rise }

// The villages, from the easiest to reach to the hardest. The current is in centimeters a second at
// midstream, the ford's width in meters, and the daylight in seconds for the trip there and back.
pub table Village | title: Str | channels: Int | current: Int | rise: Rise | ford_width: F64
    | daylight: Int {
  amtola    | "Amtola"    | 1 | 110 | 3 | 5.0 | 130
  bogoli    | "Bogoli"    | 2 | 135 | 3 | 4.4 | 210
  kadamguri | "Kadamguri" | 2 | 165 | 4 | 3.8 | 240
  meghpara  | "Meghpara"  | 3 | 185 | 5 | 3.4 | 320
}

pub fn Village.next(self) -> Village? { Village.all.get(Int(self) + 1) }

// A village and a river number give the same river to everyone.
pub type RiverNumber = Int where 1 <= it <= last_river

pub const first_river: RiverNumber = 12
pub const last_river = 9999
