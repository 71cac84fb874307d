import ./samples { second }

// Each entry's total is its place in the list.
fn log_of(times: [Int]) -> List<Entry> {
  List.filled_by(times.size, i => Entry { at: second(times[i]), liters: i })
}

// Returns the places of the entries that are kept, if the first launch is at 0.
fn kept(times: [Int]) -> List<Int> {
  in_order(log_of(times), second(0)).map(entry => entry.liters else panic("it has a total"))
}

test kept {
  [1, 2, 3]                 => [0, 1, 2]
  [3, 2, 1]                 => [2, 1, 0]
  [-2, -1, 0, 1]            => [0, 1, 2, 3]
  [9, 1, 2, 3]              => [1, 2, 3]
  [5, 6, 7, 1]              => [0, 1, 2]
  [1, 3, 2, 4]              => [0, 1, 3]
  [1, 2, 2, 2, 3]           => [0, 1, 4]
  [0, -9, -8, -7]           => [0]
  [-2, -9, -1, 0]           => [0, 2, 3]
  [5, 4, -7, -8, -9, 0]     => [5, 1, 0]
  [1, 2, 8, 9, 3, 4, 5, 10] => [0, 1, 4, 5, 6, 7]
}

type Time = Int where 0 <= it <= 9
type Times = List<Time> where it.size <= 8

test "no choice of entries with rising times is longer, or as long and sooner" (times: Times) {
  var choices: List<List<Entry>> = [[]]
  for entry in log_of(times) {
    longer = choices.filter(choice => choice.all(earlier => earlier.at < entry.at))
    choices.append(longer.map(choice => choice + [entry]))
  }

  expect longest_rise(log_of(times))
    == choices.min_by(choice => (-choice.size, choice.map(entry => entry.liters else 0)))
}
