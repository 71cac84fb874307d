// What a signaler that names pigs says of each of them.
import ./pig { Launch, Pig, Sighting }
import ./report { Listing, Passage, Report }

// What a signaler's list says of one pig. It's `unclear` if an entry that names no pig may be its.
type Word = passed(Moment) | passed_in_future | passed_at_unreadable_time | unclear | absent

// A passage from before the launch belongs to an earlier run of the same pig.
spec fn is_own(passage: Passage, launch: Launch) -> Bool {
  passage.pig == launch.id and passage.at >= launch.at
}

fn first_passage(passages: [Passage], launch: Launch) -> Moment? {
  claim if result is some(at) {
    any passage in passages { is_own(passage, launch) and passage.at == at }
  }

  claim every passage in passages {
    if is_own(passage, launch) { result is some(at) and at <= passage.at }
  }

  passages
    .filter(passage => passage.pig == launch.id and passage.at >= launch.at)
    .map(passage => passage.at)
    .min()
}

// Returns what's known of a pig at a point, once the passages in its own station's report are in.
pub spec fn sighting_after(report: Report, pig: Pig, point: Int) -> Sighting {
  known = pig.sightings.get(point) else return :unheard
  if known is :passed(_, _) or not pig.route.points[point].names_pigs { return known }
  listing = report.signalers.get(pig.route.points[point].name) else return known
  if first_passage(listing.passages, pig.launch) is some(at) {
    if not report.exceeds_allowed_lead(at) { return :passed(at, :timed) }
  } else if not listing.pigs_with_unreadable_time.has(pig.launch.id) {
    return if listing.has_nameless_entry { known } else { :not_yet(report.asked_at) }
  }

  if known is :not_yet(asked_at) and asked_at >= pig.launch.at {
    :passed(report.answered_at, :untimed)
  } else {
    known
  }
}

pub spec fn is_reported(report: Report, pig: Pig, point: Int) -> Bool {
  name = pig.route.points.get(point)?.name else return false
  listing = report.signalers.get(name) else return false
  pig.route.points[point].names_pigs
    and (listing.pigs_with_unreadable_time.has(pig.launch.id)
      or any passage in listing.passages { is_own(passage, pig.launch) })
}

pub spec fn may_be_reported(report: Report, pig: Pig, point: Int) -> Bool {
  name = pig.route.points.get(point)?.name else return false
  listing = report.signalers.get(name) else return false
  listing.has_nameless_entry or listing.pigs_with_unreadable_time.has(pig.launch.id)
}

fn word_on(launch: Launch, listing: Listing, report: Report) -> Word {
  if first_passage(listing.passages, launch) is some(at) {
    return if report.is_in_future(at) { :passed_in_future } else { :passed(at) }
  }

  if listing.pigs_with_unreadable_time.has(launch.id) { return :passed_at_unreadable_time }
  if listing.has_nameless_entry { :unclear } else { :absent }
}

fn hear_word(edit pig: Pig, point: Size, word: Word, report: Report) {
  match word {
    :passed(at) => pig.record_passage(point, at)
    // After a denial the passage is a new one, and only its time is wrong. Without one, it may be
    // from an earlier run.
    :passed_in_future | :passed_at_unreadable_time => {
      if pig.is_denied_at(point) { pig.record_passage(point, report.answered_at, :untimed) }
    }
    :unclear => {}
    :absent => pig.record_absence(point, report.asked_at)
  }
}

// Tells each pig what the signaler at a point lists. Returns the ids of those whose passages are in
// the future.
pub fn hear_passages(
  edit pigs: List<Pig>,
  point: Size,
  listing: Listing,
  report: Report,
) -> List<Text> {
  require every pig in pigs {
    point < pig.sightings.size and pig.route.points[point].names_pigs
  }

  claim pigs.size == (old pigs).size
  claim every i, pig in pigs {
    pig.launch == (old pigs)[i].launch and pig.route == (old pigs)[i].route
  }

  claim every i, pig in pigs {
    if report.signalers.get(pig.route.points[point].name) is some(listed) and listed == listing {
      pig.sightings[point] == sighting_after(report, (old pigs)[i], point)
    }
  }

  claim every i, pig in pigs {
    every other in 0..pig.sightings.size {
      other == point or pig.sightings[other] == (old pigs)[i].sightings[other]
    }
  }

  claim every i, pig in pigs {
    if pig.last == (old pigs)[i].last {
      pig.position == (old pigs)[i].position
    } else {
      pig.last > (old pigs)[i].last and pig.position == pig.route.points[pig.last].chainage
    }
  }

  var in_future = List<Text>()
  for edit pig in pigs {
    word = word_on(pig.launch, listing, report)
    if word is :passed_in_future { in_future.push(pig.launch.id) }
    hear_word(edit pig, point, word, report)
  }

  in_future
}
