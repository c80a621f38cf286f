// A firefighter whom a test has put somewhere. This is here, and not in testing/, because only
// firefighter.stet may build one.

pub fn standing_at(number: Int, place: Place) -> Firefighter {
  Firefighter { number, walker: Walker(place) }
}
