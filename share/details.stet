// What the secretary says about an election, and how far it has got.
import time

// A form shows the message that follows each `where`.
pub type Title = Text
  where not it.is_blank() and it.char_count() <= 100, "Enter a title of up to 100 characters."

pub type Introduction = Text
  where it.char_count() <= 2_000, "Keep the introduction to 2,000 characters."

// The dates are only announced. It's the secretary who opens and publishes an election.
pub data Details {
  title: Title,
  introduction: Introduction = "",
  replies_due: time.Date? = none,
  vote_on: time.Date? = none,
}

pub type Stage = draft | collecting | published
