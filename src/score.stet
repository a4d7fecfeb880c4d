// What a drive has earned, and which of two drives is the better.
import ./rig { meters }

pub type Stars = Int where 0 <= it <= 3

pub fn star_row(stars: Stars) -> Text { "★".repeat(stars) + "☆".repeat(3 - stars) }

pub data Score { stars: Stars, shunts: Size, steps: Size }

// More stars is better, then fewer shunts, then less distance. A tie beats nothing.
pub fn Score.beats(self, other: Score) -> Bool {
  claim result
    == (@stars > other.stars
      or (@stars == other.stars and @shunts < other.shunts)
      or (@stars == other.stars and @shunts == other.shunts and @steps < other.steps))

  (-@stars, @shunts, @steps) < (-other.stars, other.shunts, other.steps)
}

pub fn Score.shunts_and_distance(self) -> Text {
  "{@shunts.with_noun("shunt", "shunts")}, {meters(@steps)}"
}
