// The places where a slice of a claim can end up.
import ./scheme { Class }

pub type Place = offset | secured | general(Class) | rejected

// They're always shown in this order, from the best for the creditor to the worst.
pub const places: List<Place> = [
  :offset,
  :secured,
  :general(:costs),
  :general(:wages),
  :general(:deposits),
  :general(:taxes),
  :general(:ordinary),
  :general(:deferred),
  :rejected,
]

pub fn Place.title(self) -> Text {
  match self {
    :offset => "Offset"
    :secured => "Secured"
    :general(class) if class.is_priority => "Priority: {class.title.lower_ascii()}"
    :general(class) => class.title
    :rejected => "Rejected"
  }
}

// An offset or rejected slice is never paid.
pub fn Place.is_payable(self) -> Bool { self is :secured | :general(_) }
