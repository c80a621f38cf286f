// The crew, the flats and the family that the tests call by name.
import ../house { EscapeFlat, Flat, HighFlat }
import ../people { Person }

pub const ruiz = 0
pub const novak = 1
pub const chen = 2

pub const west_1: EscapeFlat = Flat { floor: 1, side: :west }
pub const west_2: EscapeFlat = Flat { floor: 2, side: :west }
pub const west_3: EscapeFlat = Flat { floor: 3, side: :west }
pub const west_4: EscapeFlat = Flat { floor: 4, side: :west }
pub const west_5: EscapeFlat = Flat { floor: 5, side: :west }
pub const west_6: EscapeFlat = Flat { floor: 6, side: :west }

pub const east_1: EscapeFlat = Flat { floor: 1, side: :east }
pub const east_2: EscapeFlat = Flat { floor: 2, side: :east }
pub const east_3: EscapeFlat = Flat { floor: 3, side: :east }
pub const east_4: HighFlat = Flat { floor: 4, side: :east }
pub const east_5: HighFlat = Flat { floor: 5, side: :east }
pub const east_6: HighFlat = Flat { floor: 6, side: :east }

// They live in 5E.
pub const family = [Person.tomas, :ines, :pia]
