// What has become of each trip at one signaler.
import ./report { Trip }

data Waiting { at: Moment, heard_at: Moment }

// A trip is known by its listed time, which is the key of `heard` and `waiting`.
pub type TripLog { heard: Set<Moment> = Set(), waiting: Map<Moment, Waiting> = Map() }

pub fn TripLog.new() -> TripLog { TripLog {} }

// Takes in a listed trip. Only the first time counts, since a slow clock's correction varies.
pub fn TripLog.hear(edit self, trip: Trip, now: Moment, first_launch: Moment) {
  if @heard.add(trip.listed_at) and trip.at >= first_launch {
    @waiting[trip.listed_at] = Waiting { at: trip.at, heard_at: now }
  }
}

// Returns the times of the trips that are waiting, in no order.
pub fn TripLog.waiting_times(self) -> List<Moment> { @waiting.map((_, trip) => trip.at) }
