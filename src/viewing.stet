// Plays one viewer's presses against the broadcast, and says what they saw and how long it took.
//
// Nearly every packet is one that the receiver ignores, so this skips straight to the next header
// that it wants. The cost follows the number of pages caught, and not the hours on the air.
import ./magazine { Time }
import ./packet { Link, PageNumber, Stamp }
import ./receiver { Key, Receiver }
import ./transmitter { Tick, Transmitter }

pub data Press { time: Time, key: Key }

pub type Event =
  | ready(PageNumber)  // dialed, and already in the receiver
  | arrived(PageNumber, waited: Time)
  | gave_up(PageNumber, waited: Time)  // the viewer dialed another page first
  | missing(PageNumber)                // dialed, but not in the magazine
  | updated(Stamp)                     // the page on the screen has a new edition
  | toggled_reveal
  | no_link(Link)

data Wait { page: PageNumber, since: Time }

type Session { set: Receiver = Receiver(), wait: Wait? = none, tick: Tick = 0 }

// True if the receiver has heard nothing but this magazine.
spec fn Session.is_tuned_to(self, air: Transmitter) -> Bool {
  every heard in @set.history { transmitter.is_from(air.magazine, heard) }
}

// The presses are in order of time. The receiver stays on after the last of them, until there's
// nothing left that it would catch. `notice` is given each event, and the receiver just after it.
pub fn watch<E>(air: Transmitter, presses: [Press], notice: fn(Time, Event, Receiver) fails E) {
  var session = Session {}
  for press in presses {
    invariant session.is_tuned_to(air)

    // A press comes before any rows that are sent at the same instant.
    session.listen(air, until: air.tick_at(press.time), notice)
    session.press(air, press, notice)
  }

  session.listen(air, until: Size.largest(), notice)
}

fn Session.listen<E>(
  edit self,
  air: Transmitter,
  until: Tick,
  notice: fn(Time, Event, Receiver) fails E,
) {
  proved require @is_tuned_to(air)
  claim @is_tuned_to(air)

  while @tick < until {
    invariant @is_tuned_to(air)

    if not @set.is_catching() { @tick = @next_wanted(air, until) }
    if @tick < until { @hear_next(air, notice) }
  }
}

fn Session.next_wanted(self, air: Transmitter, until: Tick) -> Tick {
  var soonest = until
  @set.each_interest((page, held) => {
    if air.next_header(page, held, @tick) is some(tick) { soonest = min(soonest, tick) }
  })

  soonest
}

fn Session.hear_next<E>(edit self, air: Transmitter, notice: fn(Time, Event, Receiver) fails E) {
  proved require @is_tuned_to(air)
  claim @is_tuned_to(air)

  tick = @tick
  @tick += 1
  heard = air.packet_at(tick)
  if not @set.hear(heard) { return }

  now = air.time_of(tick)
  if @wait is some(wait) and @is_showing(wait.page) {
    @tell(air, now, :arrived(wait.page, now - wait.since), notice)
    @wait = none
  } else {
    @tell(air, now, :updated(heard.stamp), notice)
  }
}

fn Session.press<E>(
  edit self,
  air: Transmitter,
  press: Press,
  notice: fn(Time, Event, Receiver) fails E,
) {
  proved require @is_tuned_to(air)
  claim @is_tuned_to(air)

  now = press.time
  match @set.press(press.key) {
    :none_yet => {}
    :no_link(link) => @tell(air, now, :no_link(link), notice)
    :toggled_reveal => if @set.screen() is not none { @tell(air, now, :toggled_reveal, notice) }
    :dialed(page) => {
      if @wait?.page == page { return }  // Dialing it again doesn't restart the wait.
      if @wait.take() is some(wait) {
        @tell(air, now, :gave_up(wait.page, now - wait.since), notice)
      }

      if @is_showing(page) {
        @tell(air, now, :ready(page), notice)
      } else if air.has_page(page) {
        @wait = Wait { page, since: now }
      } else {
        @tell(air, now, :missing(page), notice)
      }
    }
  }
}

// Every event leaves through here, so this is where to say what's true of them all.
fn Session.tell<E>(
  self,
  air: Transmitter,
  time: Time,
  event: Event,
  notice: fn(Time, Event, Receiver) fails E,
) {
  // The screen has the text and the links of one edition in the magazine, each row in its place.
  proved require if @set.screen() is some(sheet) {
    every row, shown in sheet.packets {
      shown.row == row and shown.stamp == sheet.stamp and transmitter.is_from(air.magazine, shown)
    }
  }

  notice(time, event, @set)
}

fn Session.is_showing(self, page: PageNumber) -> Bool { @set.screen()?.stamp.page == page }
