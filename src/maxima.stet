// Finds the high numbers in a long list, without reading most of the others.

// A run of numbers starts at each position, and can be skipped whole if none of them is high.
pub type Maxima { pub readonly numbers: List<Int>, highest_in_run: List<Int> }
  claim @highest_in_run.size == @numbers.size
  claim every start, highest in @highest_in_run {
    every at, number in @numbers {
      if start <= at < start + run_length(start) { number <= highest }
    }
  }

// As in a Fenwick tree, every second run has at least 2 numbers, every fourth at least 4, and so
// on. So a search takes about the square of the logarithm of the list's size, at worst.
fn run_length(start: Size) -> Int {
  if start == 0 { 1 } else { start & -start }
}

pub fn Maxima.of(take numbers: List<Int>) -> Maxima {
  claim result.numbers == old numbers

  highest_in_run = List.filled_by(numbers.size, start => {
    numbers[start..].first_items(run_length(start)).max() else panic("a run isn't empty")
  })

  Maxima { numbers, highest_in_run }
}

// Returns the first position in `start..end` whose number is above the limit.
pub fn Maxima.first_above(self, limit: Int, start: Size, end: Size) -> Size? {
  require end <= @numbers.size

  claim if result is some(found) { start <= found < end and @numbers[found] > limit }
  claim every at in start..(result else end) { @numbers[at] <= limit }

  var at: Int = start
  while at < end {
    invariant start <= at, every passed in start..min(at, end) { @numbers[passed] <= limit }

    if @numbers[at] > limit { return at }
    at += if @highest_in_run[at] > limit { 1 } else { run_length(at) }
  }

  none
}

test "a search finds what reading each number would" (small: List<i8>, limit: i8) {
  numbers = small.map(number => Int(number))
  maxima = Maxima.of(numbers)
  for start in 0..=numbers.size {
    for end in start..=numbers.size {
      expect maxima.first_above(limit, start, end)
        == numbers[start..end].find_where(number => number > limit).map(offset => start + offset)
    }
  }
}

test "one high number is found wherever it is" {
  high = each(0..70)
  maxima = Maxima.of(List.filled_by(70, at => if at == high { 1 } else { 0 }))
  for start in 0..70 {
    expect maxima.first_above(0, start, 70) == if start <= high { some(high) } else { none }
  }
}
