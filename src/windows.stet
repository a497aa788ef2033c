// Takes a download through its readings, a page at a time and oldest first.
//
// If Postgres expects few readings to match, as it does for a new sensor's, it finds a page by
// reading and sorting all that are left. So after the first, each page is asked for within a window
// of time that should hold about a page, and then no plan has much to read.
import error
import tasks
import server/db { Page, PageRequest }

// It includes both ends, which are frames' times in Unix seconds.
pub data Window { first: u32, last: u32 } where first <= last

const end_of_time = u32.max_value()
pub const all_time = Window { first: 0, last: end_of_time }

fn Window.starting_at(first: u32, further_seconds: Size) -> Window {
  Window { first, last: u32(min(Int(first) + further_seconds, end_of_time)) }
}

pub fn Window.is_one_second(self) -> Bool { @first == @last }

// For what follows a full page, which may have stopped partway through its last second. It's a
// quarter wider than that page, so that the next is likely to be full too.
fn Window.after_page(spanned: Window) -> Window {
  claim result.first == spanned.last

  Window.starting_at(spanned.last, (5 * Int(spanned.last - spanned.first)).ceil_div(4))
}

// For when this one has no more readings. It's wider, so that any gap takes 16 windows at most.
fn Window.following(self) -> Window? {
  claim if result is some(next) { next.first == @last + 1 } else { @last == 4_294_967_295 }

  if @last == end_of_time { return none }
  Window.starting_at(@last + 1, 4 * (Int(@last - @first) + 1))
}

// A download has no limit on its size. It's sent a page at a time, so a slow client holds no
// connection to the database. `send` is also told whether its page is the last.
pub fn each_page<R: Owned>(
  page_size: Int,
  load: fn(Window, PageRequest) -> Page<R> fails error.Error,
  time_of: fn(R) -> Moment,
  send: fn([R], Bool) fails error.Error,
) {
  var window = all_time, wanted = PageRequest { limit: page_size }
  loop {
    page = tasks.limit_waits(30s, () => load(window, wanted))
    next: Window? = if page.next is none {
      window.following()
    } else {
      (first, last) = (time_of(page.items[0]), time_of(page.items[page.items.size - 1]))
      Window.after_page(Window { first: u32(first.seconds()), last: u32(last.seconds()) })
    }

    send(page.items, next is none)
    window = next else return
    wanted.after = page.next
  }
}
