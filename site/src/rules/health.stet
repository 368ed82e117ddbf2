// How far a capture can be trusted, and why.

// An `error` is a recognized error page. A `suspect` may be one, and is left to the volunteer. A
// `late` copy was captured after the site ended, so it isn't judged, and can't be kept.
pub type Health = good | suspect(Sign) | error(Sign) | late

pub type Sign =
  | marked_by_hand
  | earlier_error
  | earlier_suspect
  | status(Int)
  | title
  | page_as_picture
  | page_as_asset
  | same_as_error(address: Text)
  | repeated(addresses: Int)
  | empty
  | shrunken(from_size: Size)

pub fn Health.is_error(self) -> Bool { self is :error(_) }
