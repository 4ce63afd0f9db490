// The statements, and what candidates and members say about them.
import ./scale { Position }

pub type Topic = Text where it.char_count() <= 30, "Keep the topic to 30 characters."

pub type StatementText = Text
  where not it.is_blank() and it.char_count() <= 300, "Write a statement of up to 300 characters."

// With no `office_ids`, the statement is for everyone.
pub data Wording { topic: Topic = "", text: StatementText, office_ids: List<Text> = [] }
pub data Statement { key id: Text, wording: Wording }

// Whether a candidate for this office, or for none, is asked the statement.
pub fn Wording.is_for(self, office_id: Text?) -> Bool {
  @office_ids.is_empty() or (office_id is some(theirs) and @office_ids.has(theirs))
}

pub type Explanation = Text
  where not it.is_blank() and it.char_count() <= 1_000,
    "Explain your answer, in up to 1,000 characters."

// What a candidate says about one statement.
pub data Reply { position: Position, explanation: Explanation }

// How a candidate introduces themselves.
pub type Pitch = Text where it.char_count() <= 600, "Keep this to 600 characters."

// What a member says about one statement. With no position, it's left out of their matches.
pub data Answer { position: Position? = none, is_double: Bool = false }
