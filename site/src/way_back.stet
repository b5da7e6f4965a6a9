// Going back to the scheme that printed the latest tags.
import ./design { Design }

// `in_use` has the marks on the tags that are still on the shelf.
pub fn go_back(design: Design, printed: Design, in_use: [Text]) -> Design {
  claim result == Design { ..printed, resort: design.resort, places: result.places }

  // No place is lost, nor any of its figures.
  claim result.places.size >= design.places.size
    and every at, place in design.places { result.places[at].busiest_week == place.busiest_week }

  printed
}
