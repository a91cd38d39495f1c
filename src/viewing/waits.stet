// A viewer's wait for a page. It begins with a dial, and ends when the page arrives or they dial
// another.
part of viewing

data Wait { page: PageNumber, since: Time }

fn Session.answer_dial<E>(
  edit self,
  air: Transmitter,
  page: PageNumber,
  now: Time,
  notice: fn(Time, Event, Receiver) fails E,
) {
  proved require if @wait is some(wait) { air.has_page(wait.page) }

  if @wait?.page == page { return }  // Dialing it again doesn't restart the wait.
  if @wait is some(wait) {
    proof transmitter.every_page_goes_by(air, wait.page, wait.since, @tick)
    @tell(air, now, :gave_up(wait.page, now - wait.since), notice)
    @wait = none
  }

  if @is_showing(page) {
    @start_countdown(now)
    @tell(air, now, :ready(page), notice)
  } else if air.has_page(page) {
    @wait = Wait { page, since: now }
  } else {
    @tell(air, now, :missing(page), notice)
  }
}

// A wait runs from the press that first dialed its page.
spec fn Session.wait_follows_press(self, earlier: Session, press: Press) -> Bool {
  wait = @wait else return true
  if wait.page == earlier.wait?.page { wait == earlier.wait } else { wait.since == press.time }
}

// True if a dial has been answered, unless it starts or joins a wait. So has a wait that it ends.
spec fn Session.has_answered(self, earlier: Session, press: Press) -> Bool {
  (if earlier.set.asked_for(press.key, press.time) is some(page) {
    @set.dialed == page
      and (@wait?.page == page
        or any Session.tell(_, _, _, event, _) returned _ { event is :ready(_) | :missing(_) })
  })
    and if earlier.wait is not none and @wait != earlier.wait {
      any Session.tell(_, _, _, event, _) returned _ { event is :gave_up(_, _) }
    }
}

// True if there's a wait exactly when a page of the magazine is dialed and isn't on the screen, and
// the only turn of that page that has started since is the one that's being caught.
spec fn Session.is_on_time(self, air: Transmitter) -> Bool {
  wait = @wait else return not air.magazine.pages.any(page => page.number == @set.awaited())
  wait.page == @set.awaited()
    and air.magazine.pages.any(page => page.number == wait.page)
    and wait.since <= air.sent_at(@tick)
    and every start in 0..@tick {
      if air.starts_page(wait.page, start) and air.sent_at(start) >= wait.since {
        @set.incoming() is some(sheet)
          and air.is_stamp_of_turn(start, sheet.stamp)
          and sheet.filled == @tick - start
      }
    }
}

// True if this is how long the wait has lasted, which is no more than a loop and a turn, and the
// page hasn't gone by in an earlier frame of it.
spec fn Session.has_waited(
  self,
  air: Transmitter,
  time: Time,
  page: PageNumber,
  waited: Time,
) -> Bool {
  @wait is some(wait)
    and wait.page == page
    and waited == time - wait.since
    and waited <= air.loop_and_turn()
    and not air.has_gone_by(page, wait.since, time.ceil_div(4) * air.rows_per_frame)
}
