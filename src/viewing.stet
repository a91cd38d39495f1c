// Plays one viewer's presses against the broadcast, and says what they saw and how long it took.
//
// Nearly every packet is one that the receiver ignores, so this skips straight to the next header
// that it wants. The cost follows the number of pages caught, and not the hours on the air.
part viewing/countdown, viewing/last_round, viewing/waits, proofs/keypad

import ./magazine { Time, max_seconds }
import ./packet { Link, PageNumber, Stamp, packets_per_page }
import ./receiver { Digit, Key, Receiver }
import ./transmitter { Tick, Transmitter, Turn }

pub data Press { time: Time, key: Key }

pub type Event =
  | ready(PageNumber)  // dialed, and already in the receiver
  | arrived(PageNumber, waited: Time)
  | gave_up(PageNumber, waited: Time)  // the viewer dialed another page first
  | missing(PageNumber)                // dialed, but not in the magazine
  | updated(Stamp)                     // the page on the screen has a new edition
  | turned(Stamp)                      // it has another subpage of the same edition
  | toggled_reveal
  | revealed_itself(PageNumber)
  | held(PageNumber)
  | released(PageNumber)
  | nothing_to_hold
  | no_link(Link)

type Session {
  set: Receiver = Receiver(),
  wait: Wait? = none,
  tick: Tick = 0,
  reveal_at: Time? = none,  // When the page on the screen is due to reveal itself.
  shown_at: ProofOnly<Time> = proof_only(0),  // When it came onto the screen, or was dialed again.

  // The subpages of the screen's edition that have been on it since the last press. This is none
  // while there are presses to come.
  last_round: List<Stamp>? = none,
}

// What each step of a session needs, and keeps.
spec fn Session.is_sound(self, air: Transmitter) -> Bool {
  @is_tuned_to(air) and @is_on_time(air) and @counts_in_full()
}

// True if the receiver has heard nothing but this magazine.
spec fn Session.is_tuned_to(self, air: Transmitter) -> Bool {
  every heard in @set.history { transmitter.is_from(air.magazine, heard) }
}

// The receiver stays on after the last press, until its screen has nothing new to show.
// `notice` is given each event, and the receiver just after it.
pub fn watch<E>(air: Transmitter, presses: [Press], notice: fn(Time, Event, Receiver) fails E) {
  require every i in 1..presses.size { presses[i - 1].time <= presses[i].time }
  require every press in presses { press.time < 100 * max_seconds }

  // Every press is played, in order.
  claim before Session.press(_, _, press, _) { press == presses[Session.press.calls.size] }
  claim if succeeds { Session.press.calls.size == presses.size }

  // No reveal gets ahead of a press that comes before it, or at the same instant.
  claim before Session.reveal_before(_, _, time, _) {
    if presses.get(Session.press.calls.size) is some(next) { time <= next.time }
  }

  var session = Session {}
  for i, press in presses {
    invariant session.is_sound(air)
    invariant session.tick == 0 or (i > 0 and air.sent_at(session.tick - 1) < presses[i - 1].time)
    invariant if session.wait is some(wait) { wait.since < 100 * max_seconds }

    // The receiver has just the digits that these presses left half typed.
    invariant session.set.digits == half_typed(presses, i)
    invariant session.set.digits == [] or session.set.last_digit_at == presses[i - 1].time

    // A press comes before a reveal that's due, and any rows that are sent, at the same instant.
    session.listen(air, until: air.tick_at(press.time), notice)
    session.reveal_before(air, press.time, notice)
    session.press(air, press, notice)

    // A number that's typed after a pause is dialed, whatever was typed before.
    proof pause_starts_afresh(presses, i)
    claim_here(
      proof_only(if page_typed_afresh(presses, i) is some(page) { session.set.dialed == page })
    )
  }

  session.begin_last_round()
  session.listen(air, until: Size.largest(), notice)
  session.reveal_before(air, Size.largest(), notice)

  proof if session.wait is some(wait) {
    transmitter.every_page_goes_by(air, wait.page, wait.since, session.tick)
  }

  // Nobody is left waiting, for a page or for its answer.
  claim_here(proof_only(session.wait is none))
  claim_here(proof_only(not session.owes_reveal(Size.largest())))
}

// States a claim about one point in a function's body, which the caller has to prove there. A
// `prove` step wouldn't do, since that's only a hint, and is pruned if no claim needs it.
fn claim_here(fact: ProofOnly<Bool>) {
  proved require fact
}

fn Session.listen<E>(
  edit self,
  air: Transmitter,
  until: Tick,
  notice: fn(Time, Event, Receiver) fails E,
) {
  proved require @is_sound(air) and @tick <= until
  claim if succeeds { @is_sound(air) and @tick == until }
  claim before Session.reveal_before(_, _, time, _) { time <= air.sent_at(until - 1) + 1 }
  claim @wait is none or @wait == old @wait
  claim @set.digits == (old @set).digits and @set.last_digit_at == (old @set).last_digit_at

  while @tick < until {
    invariant @is_sound(air) and @tick <= until
    invariant @wait is none or @wait == old @wait

    if not @set.is_catching() { @tick = @next_wanted(air, until) }
    if @tick == until { break }

    // The turn is looked up once, and heard for as long as the receiver is catching it.
    start = @tick - @tick % packets_per_page
    turn = air.turn_at(start)
    while @tick < min(until, start + packets_per_page) {
      // A reveal comes before any rows that are sent at the same instant.
      if @reveal_at is not none { @reveal_before(air, air.time_of(@tick) + 1, notice) }
      @hear_next(air, turn, notice)
      if not @set.is_catching() { break }
    }
  }
}

fn Session.next_wanted(self, air: Transmitter, until: Tick) -> Tick {
  proved require @tick <= until and @set.incoming() is none
  claim @tick <= result <= until
  claim if @set.awaited() is some(page) {
    every tick in @tick..result { not air.starts_page(page, tick) }
  }

  var soonest = until
  @set.each_interest((page, stored) => {
    if @next_wanted_of(air, page, stored) is some(tick) { soonest = min(soonest, tick) }
  })

  soonest
}

fn Session.next_wanted_of(self, air: Transmitter, page: PageNumber, stored: Stamp?) -> Tick? {
  if not @can_reach_screen(page) { return none }
  stamp = stored else return air.next_header(page, @tick)
  if @has_stopped_turning(stamp) {
    air.next_edition(stamp, @tick)
  } else {
    air.next_change(stamp, @tick)
  }
}

fn Session.hear_next<E>(
  edit self,
  air: Transmitter,
  turn: Turn,
  notice: fn(Time, Event, Receiver) fails E,
) {
  // The turn is the one that this tick is in, and a reveal that's due has come first.
  proved require @is_sound(air) and air.is_turn(@tick - @tick % packets_per_page, turn)
  proved require not @owes_reveal(air.sent_at(@tick) + 1)
  claim if succeeds { @is_sound(air) } else { @counts_in_full() }
  claim @wait is none or @wait == old @wait
  claim @set.digits == (old @set).digits and @set.last_digit_at == (old @set).last_digit_at

  // The receiver gets this tick's packet, and no other.
  claim @tick == old @tick + 1
  claim @set.history == (old @set).history + [air.packet_in(turn, old @tick)]

  // A change of screen is told once, with its packet's time.
  spec shown = (old @set).screen()?.stamp
  claim if succeeds {
    Session.tell.calls.size == Int(@set.screen()?.stamp != shown)
  }

  claim before Session.tell(_, _, time, event, _) {
    time == air.sent_at(old @tick) and is_change_of_screen(air, shown, event)
  }

  // Only the page that the viewer is waiting for can change a screen that's held.
  claim if (old @set).is_holding and @set.screen()?.stamp != shown {
    old @wait is some(wait) and @set.screen()?.stamp.page == wait.page
  }

  claim @count_follows_row(old self, air.sent_at(old @tick))

  tick = @tick
  @tick += 1
  heard = air.packet_in(turn, tick)

  // If the awaited page's turn has begun, this is the row that the receiver needs next.
  prove every start in 0..tick {
    if @wait is some(wait)
        and air.starts_page(wait.page, start)
        and air.sent_at(start) >= wait.since {
      heard.row == tick - start and heard.stamp == @set.incoming()?.stamp
    }
  }

  edition_before = @set.screen()?.stamp.edition
  if not @set.hear(heard) { return }

  now = air.time_of(tick)
  @add_screen_to_last_round()
  @start_countdown(now)
  if @wait is some(wait) and @is_showing(wait.page) {
    proof transmitter.every_page_goes_by(air, wait.page, wait.since, tick)
    @tell(air, now, :arrived(wait.page, now - wait.since), notice)
    @wait = none
  } else if heard.stamp.edition == edition_before {
    @tell(air, now, :turned(heard.stamp), notice)
  } else {
    @tell(air, now, :updated(heard.stamp), notice)
  }
}

// True if this is the end of a wait, or a later edition or another subpage of the page being read.
spec fn is_change_of_screen(air: Transmitter, shown: Stamp?, event: Event) -> Bool {
  match event {
    :arrived(page, waited) => waited <= air.wait_limit(page)
    :updated(now) =>
      shown is some(before) and now.page == before.page and now.edition > before.edition
    :turned(now) => shown is some(before)
      and now.page == before.page
      and now.edition == before.edition
      and now.subpage != before.subpage
    else => false
  }
}

fn Session.press<E>(
  edit self,
  air: Transmitter,
  press: Press,
  notice: fn(Time, Event, Receiver) fails E,
) {
  // The rows and any reveal from before the press have come first, and no later rows have.
  proved require @is_sound(air) and not @owes_reveal(press.time)
  proved require every tick: Tick { (tick >= @tick) == (air.sent_at(tick) >= press.time) }
  claim if succeeds { @is_sound(air) }
  claim @tick == old @tick

  // The receiver gets this key and its time, once, and hears nothing meanwhile.
  claim before Receiver.press(_, key, time) { key == press.key and time == press.time }
  claim Receiver.press.calls.size == 1 and @set.history == (old @set).history
  claim @set.digits == receiver.digits_after((old @set).digits_at(press.time), press.key)
  claim if press.key is :digit(_) { @set.last_digit_at == press.time }

  // What the key does is told at once, and the wait and the count each follow their own rule.
  claim before Session.tell(_, _, time, _, _) { time == press.time }
  claim if succeeds { @has_answered(old self, press) }
  claim if succeeds { @wait_follows_press(old self, press) }
  claim if succeeds { @count_follows_press(old self, press) }

  now = press.time
  was_holding = @set.is_holding
  response = @set.press(press.key, now)
  if was_holding and not @set.is_holding { @release_countdown(now) }

  match response {
    :none_yet => {}
    :no_link(link) => @tell(air, now, :no_link(link), notice)
    :toggled_reveal => {
      @cancel_countdown()
      if @set.screen() is not none { @tell(air, now, :toggled_reveal, notice) }
    }
    :toggled_hold(page) => {
      @tell(air, now, if @set.is_holding { :held(page) } else { :released(page) }, notice)
    }
    :nothing_to_hold => @tell(air, now, :nothing_to_hold, notice)
    :dialed(page) => @answer_dial(air, page, now, notice)
  }
}

// Every event leaves through here, so this is where to say what's true of them all.
fn Session.tell<E>(
  self,
  air: Transmitter,
  time: Time,
  event: Event,
  notice: fn(Time, Event, Receiver) fails E,
) {
  // The screen has the text and the links of one subpage of one edition in the magazine, each row
  // in its place.
  proved require if @set.screen() is some(sheet) {
    every row, shown in sheet.packets {
      shown.row == row and shown.stamp == sheet.stamp and transmitter.is_from(air.magazine, shown)
    }
  }

  proved require @is_true(air, time, event)

  notice(time, event, @set)
}

spec fn Session.is_true(self, air: Transmitter, time: Time, event: Event) -> Bool {
  showing = @set.screen()?.stamp
  match event {
    :ready(page) => @set.dialed == page and showing?.page == page
    :arrived(page, waited) => showing?.page == page and @has_waited(air, time, page, waited)
    :gave_up(page, waited) => @set.dialed != page and @has_waited(air, time, page, waited)
    :missing(page) => @set.dialed == page and not air.magazine.pages.any(one => one.number == page)
    :updated(stamp) | :turned(stamp) => showing == stamp
    :toggled_reveal => showing is not none
    :revealed_itself(page) => showing?.page == page
      and @set.is_revealed
      and not @set.is_holding
      and @has_had_its_time(air, time)
    :held(page) => showing?.page == page and @set.is_holding
    :released(page) => showing?.page == page and not @set.is_holding
    :nothing_to_hold => showing is none
    :no_link(link) => @set.asked_for(:link(link), time) is none
  }
}

fn Session.is_showing(self, page: PageNumber) -> Bool { @set.screen()?.stamp.page == page }
