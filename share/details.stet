// What the secretary says about an election, and how far it has got.
import time

// A form shows the message that follows each `where`.
pub type Title = Text
  where not it.is_blank() and it.char_count() <= 100, "Enter a title of up to 100 characters."

pub type Introduction = Text
  where it.char_count() <= 2_000, "Keep the introduction to 2,000 characters."

// The dates are only announced. It's the secretary who opens and publishes an election.
pub data Details {
  title: Title,
  introduction: Introduction = "",
  replies_due: time.Date? = none,
  vote_on: time.Date? = none,
}

// What the form "New election" sends: the details, and the id of an election to copy, if any.
//
// Don't replace the first four fields with a `Details`. A browser keeps unsent typing by each
// field's name, so what it holds as `title` wouldn't go back in a form that has `details.title`.
pub data Proposal {
  title: Title,
  introduction: Introduction = "",
  replies_due: time.Date? = none,
  vote_on: time.Date? = none,
  copy_from: Text? = none,
}

// This names every field, so one that's added to Details won't compile until Proposal has it too.
pub fn Proposal.of(details: Details, copy_from: Text?) -> Proposal {
  Details { title, introduction, replies_due, vote_on } = details
  Proposal { title, introduction, replies_due, vote_on, copy_from }
}

pub fn Proposal.details(self) -> Details {
  Details {
    title: @title,
    introduction: @introduction,
    replies_due: @replies_due,
    vote_on: @vote_on,
  }
}

pub type Stage = draft | collecting | published
