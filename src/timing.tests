fn task(period: PositiveTicks, offset: Ticks = 0) -> Windows {
  Windows { period, offset, length: period }
}

fn instant(period: PositiveTicks, offset: Ticks = 0) -> Windows {
  Windows { period, offset, length: 0 }
}

test slots_needed {
  task(10), []                            => 2
  task(10), [task(10)]                    => 2
  task(10), [task(10, offset: 3)]         => 3
  task(10), [task(5)]                     => 2
  task(10), [task(40)]                    => 5
  task(10), [task(5), task(40), task(20)] => 5
  task(4), [task(6)]                      => 3
  task(10), [instant(7)]                  => 2
  instant(10), [task(10)]                 => 1
  instant(10), [task(10, offset: 1)]      => 2
  instant(1), [task(10)]                  => 10
  instant(10), [instant(3)]               => 1
}

test "periods whose hyperperiod doesn't fit in an Int take no search" {
  expect slots_needed(task(max_time), [task(max_time - 1)]) == 3
  expect slots_needed(task(1, offset: max_time), [task(max_time)]) == max_time + 1
}

// Counts the overlaps of each of the first reads, which is enough for small periods and offsets.
fn most_overlaps_by_search(writer: Windows, reader: Windows) -> Int {
  var most = 0
  for reading in 0..20 {
    start = reader.offset + reading * reader.period
    var count = 0
    for written in Int(writer.offset)..start + reader.length by writer.period {
      if written + writer.length > start { count += 1 }
    }

    most = max(most, count)
  }

  most
}

test "the formula agrees with a search, for all small windows" {
  var small = List<Windows>()
  for period in 1..=6 {
    for offset in 0..=7 {
      for length in 0..=period { small.push(Windows { period, offset, length }) }
    }
  }

  for writer in small {
    for reader in small {
      expect most_overlaps(writer, reader) == most_overlaps_by_search(writer, reader)
    }
  }
}
