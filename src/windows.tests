type PageSize = Int where 1 <= it <= 5

// Pages through readings with these sorted times, and returns their positions as they were sent.
fn positions_sent(times: [u32], page_size: PageSize) -> List<Int> {
  var sent = List<Int>(), has_ended = false
  each_page<Int>(
    page_size,
    (window, wanted) => {
      after = wanted.after?.to_int() else -1
      left = positions(times).filter(at => at > after and window.first <= times[at] <= window.last)
      next: Text? = if left.size > wanted.limit { "{left[wanted.limit - 1]}" } else { none }
      Page { items: left.first_items(wanted.limit), next }
    },
    at => Moment.from_seconds(times[at]),
    (page, is_last) => {
      expect not has_ended
      sent.extend(page)
      has_ended = is_last
    },
  )

  expect has_ended
  sent
}

fn positions(times: [u32]) -> List<Int> { List.filled_by(times.size, at => Int(at)) }

type Nearby = u32 where it <= 6
type Time = early(Nearby) | anywhere(u32) | late(Nearby)

test "each reading is sent once and in order, however their times are spread" (
  drawn: List<Time>,
  page_size: PageSize,
) {
  times = drawn.map(time => match time {
    :early(seconds) => u32(seconds)
    :anywhere(seconds) => seconds
    :late(seconds) => u32.max_value() - seconds
  })

  expect positions_sent(times.sorted(), page_size) == positions(times)
}

test "no second is skipped between two windows" {
  expect positions_sent([0, 0, u32(each(0..200)), u32.max_value()], 1) == [0, 1, 2, 3]
}
