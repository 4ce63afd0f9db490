// One of the offices that an election fills.

pub type OfficeName = Text
  where not it.is_blank() and it.char_count() <= 60, "Enter a name of up to 60 characters."

pub type Seats = Int where 1 <= it <= 20, "An office has 1 to 20 seats."

// What the secretary says about an office.
pub data Terms { name: OfficeName, seats: Seats = 1 }
pub data Office { key id: Text, terms: Terms }
