// Things that arrive as the radius grows, and then stay.

// The shape only changes at certain radii. Stage 0 is the bare points, and stage n starts at the
// nth of those radii, so things that tie in radius have the same stage.
pub type Stage = Size

// The id is the number of an edge or a triangle.
pub data Arrival { stage: Stage, id: Size }

pub type Timeline { pub readonly arrivals: List<Arrival> }
  claim every j in 0..@arrivals.size {
    every i in 0..j { @arrivals[i].stage <= @arrivals[j].stage }
  }

pub fn Timeline.new() -> Timeline { Timeline { arrivals: [] } }

pub fn Timeline.push(edit self, arrival: Arrival) {
  require @arrivals.is_empty() or @arrivals[@arrivals.size - 1].stage <= arrival.stage

  @arrivals.push(arrival)
}

// How many have arrived by a stage.
pub fn Timeline.count_by(self, stage: Stage) -> Size {
  claim result == @total_by(stage) and result <= @arrivals.size
  claim every i, arrival in @arrivals { (i < result) == (arrival.stage <= stage) }

  @arrivals.partition_point(arrival => arrival.stage <= stage)
}

pub fn Timeline.arrived_by(self, stage: Stage) -> [Arrival] { @arrivals[..@count_by(stage)] }

pub fn Timeline.still_to_come(self, stage: Stage) -> [Arrival] { @arrivals[@count_by(stage)..] }

// The first stage by which this many have arrived, if they ever do.
pub fn Timeline.first_stage_with(self, count: Int) -> Stage? {
  claim every stage: Stage {
    (@count_by(stage) >= count) == (result is some(first) and first <= stage)
  }

  if count <= 0 { 0 } else { @arrivals.get(count - 1)?.stage }
}

// Whether the other has as many in the end, and never has more before then.
pub fn Timeline.leads(self, other: Timeline) -> Bool {
  claim if result {
    every stage: Stage { @count_by(stage) >= other.count_by(stage) }
  }

  @arrivals.size == other.arrivals.size
    and every i, arrival in @arrivals { arrival.stage <= other.arrivals[i].stage }
}

pub spec fn Timeline.total_by(self, stage: Stage) -> Int {
  @arrivals.count(arrival => arrival.stage <= stage)
}
