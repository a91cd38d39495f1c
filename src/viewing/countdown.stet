// The count toward a page's own reveal. It starts when the page comes onto the screen.
part of viewing

fn Session.start_countdown(edit self, now: Time) {
  @reveal_at = @set.screen()?.reveal_delay().map(delay => now + delay)
  @shown_at = proof_only(now)
}

fn Session.cancel_countdown(edit self) { @reveal_at = none }

// A reveal that a hold has kept back is due as soon as a key ends the hold.
fn Session.release_countdown(edit self, now: Time) {
  @reveal_at = @reveal_at.map(due => max(due, now))
}

// Reveals the screen if that was due before this time, unless it's held. This is called ahead of
// whatever happens next, so the receiver never has to wake, or stay on, to hear more for it.
fn Session.reveal_before<E>(
  edit self,
  air: Transmitter,
  time: Time,
  notice: fn(Time, Event, Receiver) fails E,
) {
  // No reveal gets ahead of a row that's sent before it.
  proved require time <= air.sent_at(@tick) + 1 or @tick == Size.largest()
  proved require @is_sound(air)
  claim @is_sound(air)

  // A reveal that's owed is told once, with the time that it was due.
  claim Session.tell.calls.size == Int((old self).owes_reveal(time))
  claim before Session.tell(_, _, told, event, _) {
    told == old @reveal_at and event is :revealed_itself(_)
  }

  // Nothing else changes, so it can't affect what the receiver catches or shows.
  claim if (old self).owes_reveal(time) {
    @set.differs_only_in_reveal(old @set)
      and identical(self, Session { ..old self, set: @set, reveal_at: none })
  } else {
    identical(self, old self)
  }

  due = @reveal_at else return
  if due >= time or @set.is_holding { return }
  page = @set.screen()?.stamp.page else panic("a countdown is for the page on the screen")
  @reveal_at = none
  @set.reveal_itself()
  @tell(air, due, :revealed_itself(page), notice)
}

// The time to reveal itself that came with the page on the screen.
spec fn Session.reveal_delay(self) -> Int? {
  sheet = try @set.screen()
  Int(try packet.read_reveal_delay(sheet.packets[packet.links_row].bytes))
}

// True if any countdown gives what's on the screen its full time there.
spec fn Session.counts_in_full(self) -> Bool {
  if @reveal_at is some(due) { @reveal_delay() is some(delay) and due >= @shown_at + delay }
}

// A page that's ready starts the count afresh, and the reveal key cancels it. Other keys leave it
// alone, unless they end a hold during which its time was up.
spec fn Session.count_follows_press(self, earlier: Session, press: Press) -> Bool {
  if earlier.set.asked_for(press.key, press.time) is some(page) and @is_showing(page) {
    return @counts_from(press.time)
  }

  if press.key is :reveal_key { return @reveal_at is none }
  ends_hold = earlier.set.is_holding and not @set.is_holding
  is_overdue = earlier.reveal_at is some(due) and due < press.time
  @shows_the_same_as(earlier)
    and @reveal_at == if ends_hold and is_overdue { press.time } else { earlier.reveal_at }
}

// A change of screen starts the count afresh, and nothing else that's heard touches it.
spec fn Session.count_follows_row(self, earlier: Session, time: Int) -> Bool {
  if @set.screen()?.stamp != earlier.set.screen()?.stamp {
    @counts_from(time)
  } else {
    @reveal_at == earlier.reveal_at and @shows_the_same_as(earlier)
  }
}

// True if the screen is concealed, and its count, if it has one, runs from this time.
spec fn Session.counts_from(self, time: Int) -> Bool {
  not @set.is_revealed
    and @shown_at == time
    and if @reveal_delay() is some(delay) {
      @reveal_at is some(due) and due == time + delay
    } else {
      @reveal_at is none
    }
}

spec fn Session.shows_the_same_as(self, earlier: Session) -> Bool {
  identical(@set.screen(), earlier.set.screen())
    and @set.is_revealed == earlier.set.is_revealed
    and @shown_at == earlier.shown_at
}

// True if a reveal was due before this time, and no hold is keeping it back.
spec fn Session.owes_reveal(self, time: Int) -> Bool {
  @reveal_at is some(due) and due < time and not @set.is_holding
}

// True if the magazine has the screen's edition reveal itself, and this subpage of it has been on
// the screen for all of that time.
spec fn Session.has_had_its_time(self, air: Transmitter, time: Time) -> Bool {
  @set.screen()?.stamp is some(stamp) and any page in air.magazine.pages {
    page.number == stamp.page
      and page.editions.get(stamp.edition)?.reveal_delay is some(delay)
      and time - @shown_at >= delay
  }
}
