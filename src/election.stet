// An election, as it's saved.
import ../share/details { Details, Stage }

pub data Election { details: Details, stage: Stage = :draft }
