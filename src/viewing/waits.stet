// A viewer's wait for a page. It begins with a dial, and ends when the page arrives or they dial
// another.
part of viewing

data Wait { page: PageNumber, since: Time }

// True if there's a wait exactly when a page of the magazine is dialed and isn't on the screen, and
// the only turn of that page that has started since is the one that's being caught.
spec fn Session.is_on_time(self, air: Transmitter) -> Bool {
  wait = @wait else return not air.magazine.pages.any(page => page.number == @set.awaited())
  wait.page == @set.awaited()
    and air.magazine.pages.any(page => page.number == wait.page)
    and wait.since <= air.sent_at(@tick)
    and every start in 0..@tick {
      if air.starts_page(wait.page, start) and air.sent_at(start) >= wait.since {
        @set.incoming() is some(sheet)
          and air.is_stamp_of_turn(start, sheet.stamp)
          and sheet.filled == @tick - start
      }
    }
}

// True if this is how long the wait has lasted, which is no more than a loop and a turn, and the
// page hasn't gone by in an earlier frame of it.
spec fn Session.has_waited(
  self,
  air: Transmitter,
  time: Time,
  page: PageNumber,
  waited: Time,
) -> Bool {
  @wait is some(wait)
    and wait.page == page
    and waited == time - wait.since
    and waited <= air.loop_and_turn()
    and not air.has_gone_by(page, wait.since, time.ceil_div(4) * air.rows_per_frame)
}
