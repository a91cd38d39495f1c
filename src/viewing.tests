import ./samples { Pause, SamplePage, Station, draft, sample_row }

type Action = dial(SamplePage) | link(Link) | reveal_key | hold
data Step { after: Pause, action: Action }

data Seen { time: Time, event: Event, screen: Stamp? }

fn presses_for(steps: [Step]) -> List<Press> {
  var presses = List<Press>(), time = 0
  for step in steps {
    time += step.after
    keys: List<Key> = match step.action {
      :dial(page) => [:digit(1), :digit(0), :digit(page % 10)]
      :link(link) => [:link(link)]
      :reveal_key => [:reveal_key]
      :hold => [:hold]
    }

    for key in keys { presses.push(Press { time, key }) }
  }

  presses
}

fn watched(air: Transmitter, steps: [Step]) -> List<Seen> {
  var seen = List<Seen>()
  watch(air, presses_for(steps), (time, event, set) => {
    seen.push(Seen { time, event, screen: set.screen()?.stamp })
  })

  seen
}

// Three pages go in order, and each takes 25 frames, which is one second.
fn events(steps: [Step]) -> List<(Int, Event)> {
  drafts: List<samples.Draft> = [draft(100), draft(101), draft(102), draft(102, after: 399)]
  air = Station { drafts, spare: 0, rows_per_frame: 1 }.on_air()
  watched(air, steps).map(seen => (Int(seen.time), seen.event))
}

fn dial(page: SamplePage, after: Pause = 0) -> Step { Step { after, action: :dial(page) } }

test "a viewer who just misses a header waits for a whole loop" {
  expect events([dial(101, after: 100)]) == [(196, :arrived(101, 96))]
  expect events([dial(101, after: 101)]) == [(496, :arrived(101, 395))]
}

// A loop and a turn are 50 rows here, which is just over three frames, and counts as four.
test "a press between two frames can wait into the last frame of its limit" {
  air = Station { drafts: [draft(100)], spare: 0, rows_per_frame: 16 }.on_air()
  expect watched(air, [dial(100, after: 41)]).map(seen => seen.event) == [:arrived(100, 15)]
  expect air.wait_limit(100) == 16
}

test "a page's limit is at most 0.05s over its longest real wait" (station: Station) {
  air = station.on_air()
  for page in air.magazine.pages {
    var longest = 0
    for turn in air.turns_of(page.number) {
      time = air.time_of(25 * turn) + 1  // This just misses the header.
      presses = presses_for([dial(page.number)]).map(press => Press { ..press, time })
      watch(air, presses, (_, event, _) => {
        if event is :arrived(_, waited) { longest = max(longest, waited) }
      })
    }

    expect longest <= air.wait_limit(page.number) <= longest + 5
  }
}

test "a page that was caught ahead takes no time, and is updated later" {
  expect events([dial(101), Step { after: 300, action: :link(:up) }]) == [
    (196, :arrived(101, 196)),
    (300, :ready(102)),
    (596, :updated(Stamp { page: 102, edition: 1 })),
  ]
}

test "a page that was caught ahead is still ready while its next edition is arriving" {
  steps = [dial(101), Step { after: 300, action: :reveal_key }, dial(102, after: 250)]
  expect events(steps) == [
    (196, :arrived(101, 196)),
    (300, :toggled_reveal),
    (550, :ready(102)),
    (596, :updated(Stamp { page: 102, edition: 1 })),
  ]
}

test "dialing the same page goes on waiting, and dialing another gives up" {
  expect events([dial(101), dial(101, after: 150)]) == [(196, :arrived(101, 196))]
  expect events([dial(101), dial(107, after: 50)]) == [(50, :gave_up(101, 50)), (50, :missing(107))]
}

test "with nothing on the screen, there's nothing to follow or reveal" {
  expect events([Step { after: 0, action: :reveal_key }, Step { after: 1, action: :link(:up) }])
    == [(1, :no_link(:up))]
}

// True if every subpage of the screen's edition has been on it.
fn has_seen_all(screens: [Stamp?]) -> Bool {
  some(some(now)) = screens.last() else return false
  List.filled_by(now.subpages, subpage => Stamp { ..now, subpage }).all(one => screens.has(one))
}

// The plain version runs frame by frame, and gives the receiver every packet, apart from those that
// would turn a page that has stopped. It looks for a reveal at each hundredth of a second.
test "skipping ahead changes nothing" (station: Station, steps: List<Step>) {
  air = station.on_air()
  presses = presses_for(steps.first_items(20))
  var last_change = presses.last()?.time else 0
  for page in air.magazine.pages {
    for edition in page.editions { last_change = max(last_change, edition.from) }
  }

  // That leaves time for a page to arrive and for three subpages and a reveal of 3 seconds each.
  frames = last_change / 4 + 5 * air.duration_of(air.order.size) / 4 + 4 * 75 + 25
  var session = Session {}, pressed = 0, expected = List<Seen>(), since_press = List<Stamp?>()
  for now in 0..4 * frames {
    while presses.get(pressed) is some(press) and press.time == now {
      session.press(air, press, (time, event, set) => {
        expected.push(Seen { time, event, screen: set.screen()?.stamp })
      })

      pressed += 1
      since_press = [session.set.screen()?.stamp]
    }

    session.reveal_before(air, now + 1, (_, event, set) => {
      expected.push(Seen { time: now, event, screen: set.screen()?.stamp })
    })

    if now % 4 != 0 { continue }
    for _ in 0..station.rows_per_frame {
      turn = air.turn_at(session.tick / 25 * 25)
      if pressed == presses.size
          and receiver.showing(session.set) == (turn.stamp.page, turn.stamp.edition)
          and has_seen_all(since_press) {
        session.tick += 1
        continue
      }

      session.hear_next(air, turn, (_, event, set) => {
        since_press.push(set.screen()?.stamp)
        expected.push(Seen { time: now, event, screen: set.screen()?.stamp })
      })
    }
  }

  expect watched(air, steps.first_items(20)) == expected
}

test "every screen is one subpage of a published edition, whole" (
  station: Station,
  steps: List<Step>,
) {
  air = station.on_air()
  watch(air, presses_for(steps), (time, _, set) => {
    sheet = set.screen() else return
    Stamp { page, edition, .. } = sheet.stamp
    expect air.magazine.pages.any(one => one.number == page and one.editions[edition].from <= time)
    for row in 1..24 {
      expect sheet.packets[row].bytes == sample_row(sheet.stamp, row)
    }
  })
}

test "a page that was never held shows each subpage in order" (
  station: Station,
  steps: List<Step>,
) {
  last_press = steps.sum(step => step.after)
  seen = watched(station.on_air(), steps)
  for i in 1..seen.size {
    :turned(now) | :updated(now) = seen[i].event else continue
    if seen[..i].any(one => one.event == :held(now.page)) { continue }
    before = seen[i - 1].screen else panic("a page was on the screen")
    if seen[i].event is :turned(_) {
      expect now.subpage == (before.subpage + 1) % now.subpages
    } else if seen[i].time < last_press and now.subpages == before.subpages {
      expect now.subpage == before.subpage or now.subpage == (before.subpage + 1) % now.subpages
    }
  }
}

test "only an awaited page takes the place of one that's held" (
  station: Station,
  steps: List<Step>,
) {
  // One of the two runs ends with a hold, unless the screen is empty.
  hold = Step { after: 150, action: :hold }
  seen = watched(station.on_air(), steps + List.filled(each(1, 2), hold))
  last = seen.find_last_where(one => one.event is :held(_) | :released(_) | :nothing_to_hold)
    else panic("the hold key had no answer")
  if seen[last].event is :held(page) and seen.get(last + 1) is some(next) {
    expect next.event is :arrived(other, _) and other != page
  }
}

// This looks only at the screens, whatever their captions say.
test "an answer only appears by itself after its full time on the screen, and never in a hold" (
  station: Station,
  steps: List<Step>,
) {
  air = station.on_air()
  var before: Stamp? = none, since = 0, was_revealed = false, latest = 0
  watch(air, presses_for(steps), (time, event, set) => {
    expect time >= replace(edit latest, time)
    stamp = set.screen()?.stamp else return
    if stamp != before {
      before = stamp
      since = time
      was_revealed = false
    }

    if set.is_revealed and not was_revealed and event != :toggled_reveal {
      page = air.magazine.pages.first_where(one => one.number == stamp.page)
        else panic("the page is in the magazine")
      expect page.editions[stamp.edition].reveal_delay is some(delay) and time - since >= delay
      expect not set.is_holding
    }

    was_revealed = set.is_revealed
  })
}

type QuizDelay = Int where 100 <= it <= 296

// The margin only matters when a frame falls just so, and so each case tries every rate of rows.
test "with 0.04s to spare, each subpage that a dialed page turns to shows its answer" (
  station: Station,
  steps: List<Step>,
  delay: QuizDelay,
  pause: Pause,
) {
  drafts = ([draft(100, subpages: 3)] + station.drafts).map(one => samples.Draft {
    ..one,
    dwell: delay + 4,
    reveal_delay: delay,
  })

  for rows_per_frame in 1..=16 {
    air = Station { ..station, drafts, rows_per_frame }.on_air()
    seen = watched(air, steps.first_items(10) + [dial(100, pause)])
    shown = seen.find_last_where(one => one.event is :ready(100) | :arrived(100, _))
      else panic("the dial had no answer")
    for i in shown + 1..seen.size {
      if seen[i].event is not :turned(_) or is_catching_up(seen[..i], 100) { continue }
      expect seen.get(i + 1)?.event is some(:revealed_itself(100) | :updated(_))
    }
  }
}

// True if the page hasn't changed on the screen since it was held, so the broadcast may be ahead.
fn is_catching_up(seen: [Seen], page: PageNumber) -> Bool {
  held = seen.find_last_where(one => one.event == :held(page)) else return false
  seen[held..].all(one => one.screen?.page != page or one.screen == seen[held].screen)
}

test "a page that reveals itself changes nothing else that a viewer gets" (
  station: Station,
  steps: List<Step>,
) {
  drafts = station.drafts.map(one => samples.Draft { ..one, reveal_delay: none })
  expect watched(station.on_air(), steps).filter(seen => seen.event is not :revealed_itself(_))
    == watched(Station { ..station, drafts }.on_air(), steps)
}

test "a viewer never gets an earlier edition of a page than they've seen" (
  station: Station,
  steps: List<Step>,
) {
  var latest = Map<PageNumber, Size>()
  for seen in watched(station.on_air(), steps) {
    stamp = seen.screen else continue
    expect stamp.edition >= (latest.get(stamp.page) else 0)
    latest[stamp.page] = stamp.edition
  }
}

test "whatever came before, a dialed page comes within a loop and a turn, and ends up current" (
  station: Station,
  steps: List<Step>,
  pause: Pause,
  choice: u8,
) {
  air = station.on_air()
  page = air.magazine.pages[Int(choice) % air.magazine.pages.size]

  // Dialing another page first ends any earlier wait for this one.
  all_steps = steps + [dial(if page.number == 100 { 101 } else { 100 }), dial(page.number, pause)]
  dialed_at = all_steps.sum(step => step.after)
  seen = watched(air, all_steps)
  last = seen.last_where(one => one.event is not :updated(_) | :turned(_) | :revealed_itself(_))
    else panic("the dial had no answer")
  expect last.screen?.page == page.number
  expect last.event == :arrived(page.number, last.time - dialed_at)
    or (last.event == :ready(page.number) and last.time == dialed_at)
  expect last.time - dialed_at <= 4 * (25 * (air.order.size + 1)).ceil_div(station.rows_per_frame)
  expect last.time - dialed_at <= air.wait_limit(page.number)
  expect seen.last()?.screen is some(stamp)
    and stamp.page == page.number
    and stamp.edition == page.editions.size - 1
}
