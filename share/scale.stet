// The five-point scale on which candidates and members both answer.

pub type Position = strongly_disagree | disagree | neutral | agree | strongly_agree

// The number of steps from one end of the scale to the other.
pub const widest_gap = 4

pub type Steps = Int where 0 <= it <= widest_gap

// How far along the scale a position is.
pub table Position.step(self) -> Steps {
  :strongly_disagree => 0
  :disagree          => 1
  :neutral           => 2
  :agree             => 3
  :strongly_agree    => 4
}
