// Decides which entries of a meter's log are in order. The rest are taken to be misdated.
import ./totalizer { Counter }

// `liters` is none if the entry's total can't be used.
pub data Entry { at: Moment, liters: Counter? }

fn is_newest_first(log: [Entry]) -> Bool {
  var net_falls = 0
  for i in 1..log.size {
    if log[i].at < log[i - 1].at { net_falls += 1 }
    if log[i].at > log[i - 1].at { net_falls -= 1 }
  }

  net_falls > 0
}

// Returns as many of the entries as can be kept with their times rising. Of two choices that keep
// as many, it takes the one whose entries come first.
fn longest_rise(log: [Entry]) -> List<Entry> {
  // `heads[n]` is the first entry yet seen that has a rise of n more after it, and `next` links
  // each entry to the rest of its rise. The heads' times fall as n grows.
  var heads = List<Size>(), next = List<Size?>.filled(log.size, none)
  for i, entry in reverse log {
    followers = heads.partition_point(head => log[head].at > entry.at)
    next[i] = heads.get(followers - 1)
    if followers == heads.size { heads.push(i) } else { heads[followers] = i }
  }

  var rise = List<Entry>(), place: Size? = heads.last()
  while place is some(i) {
    rise.push(log[i])
    place = next[i]
  }

  rise
}

// Returns the entries that are in order, oldest first, whichever way the log is listed.
pub fn in_order(take log: List<Entry>, first_launch: Moment) -> List<Entry> {
  if is_newest_first(log) { log.reverse() }

  // A rebooted logger's entries can outnumber the sound ones before them, but never displace them.
  launch_index = log.find_where(entry => entry.at >= first_launch) else log.size
  since_launch = log.split_off(launch_index).filter(entry => entry.at >= first_launch)
  longest_rise(log) + longest_rise(since_launch)
}
