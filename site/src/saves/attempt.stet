// What's saved of one house.
import json { Json }
import ../rules/frame { Bar }
import ../rules/stars { Stars }

// A brace is saved as the numbers of its two gumdrops.
pub data Attempt {
  braces: List<(Size, Size)> = [],
  best_stars: Stars = 0,
  // The braces that Start over took, if that's what left the house bare.
  cleared: List<(Size, Size)> = [],
  // Counting the changes to the icing shows up even one that another tab has since taken back.
  changes: Int = 0,
}

Attempt is Json { is_saved = true }

pub fn bars_of(ends: [(Size, Size)]) -> List<Bar> { ends.map(((from, to)) => Bar(from, to)) }

pub fn ends_of(bars: [Bar]) -> List<(Size, Size)> { bars.map(bar => (bar.from, bar.to)) }
