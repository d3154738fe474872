// Stacks the spans of one row, so that none hides another.
import ./days { Span }

// Returns each span's lane, counted from 0 at the top.
pub fn lanes_for(spans: [Span]) -> List<Int> {
  var lanes = List.filled(spans.size, 0), lane_ends = List<Int>()
  for at in List.filled_by(spans.size, i => i).sorted_by(i => spans[i].first) {
    lane = lane_ends.find_where(end => end < spans[at].first) else lane_ends.size
    if lane == lane_ends.size { lane_ends.push(0) }
    lane_ends[lane] = spans[at].last
    lanes[at] = lane
  }

  lanes
}

// A row with nothing in it still has a lane to draw in.
pub fn lane_count(lanes: [Int]) -> Int { (lanes.max() else 0) + 1 }
