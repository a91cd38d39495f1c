// Writes up what each viewer saw, and how long they waited for it.
import unicode
import ./magazine { Time }
import ./packet { Stamp }
import ./paint { Look }
import ./receiver { Receiver }
import ./screen
import ./script { Viewer }
import ./transmitter { Transmitter }
import ./viewing { Event }

// Waits that were given up count toward the total and the longest.
data Tally {
  seen: Size = 0,
  ready: Size = 0,
  gave_up: Size = 0,
  total_wait: Time = 0,
  longest_wait: Time = 0,
}

// Screens are left out if there's no `look`. The report goes to `write` a piece at a time.
pub fn write_viewings<E>(
  air: Transmitter,
  viewers: [Viewer],
  look: Look?,
  write: fn([u8]) fails E,
) {
  var summary: List<List<Text>> = [["viewer", "pages", "ready", "gave up", "waited", "longest"]]
  var piece = ""
  for viewer in viewers {
    write("== {viewer.name} ==\n")
    var tally = Tally {}
    viewing.watch(air, viewer.presses, (time, event, set) => {
      tally.count(event)
      piece.clear()
      add_caption(edit piece, time, event, set)
      if look is some(chosen) and changes_screen(event) { add_screen(edit piece, set, chosen) }
      write(piece)
    })

    write("\n")
    summary.push(tally.summary_row(viewer.name))
  }

  write(unicode.format_table(summary, [:left, :right, :right, :right, :right, :right]))
}

// Lists the loop's pages in the order that they're sent, and then what each page gets.
pub fn describe_loop(air: Transmitter) -> Text {
  pages = air.magazine.pages
  turns = air.order.size
  var out = "The loop has {turns.with_noun("turn", "turns")}, "
  out.add("and takes {seconds(air.duration_of(turns))}.\n\n")
  for line in air.order.chunks(20) {
    out.add(line.map(position => "{pages[position].number}").join(" ") + "\n")
  }

  var rows: List<List<Text>> = [["page", "popularity", "turns", "wait at most"]]
  for page in pages {
    sent = air.turns_of(page.number).size
    wait = seconds(air.wait_limit(page.number))
    rows.push(["{page.number}", "{page.popularity}", "{sent}", wait])
  }

  out + "\n" + unicode.format_table(rows, [:left, :right, :right, :right])
}

fn add_caption(edit out: Text, time: Time, event: Event, set: Receiver) {
  add_seconds(edit out, time)
  match event {
    :ready(page) => {
      out.add("  {page} was ready, with no wait")
      add_subpage(edit out, set)
    }
    :arrived(page, waited) => {
      out.add("  {page} arrived after ")
      add_seconds(edit out, waited)
      add_subpage(edit out, set)
    }
    :gave_up(page, waited) => {
      out.add("  gave up on {page} after ")
      add_seconds(edit out, waited)
    }
    :missing(page) => out.add("  {page} isn't in the magazine")
    :updated(stamp) => {
      out.add("  {stamp.page} changed to edition {stamp.edition + 1}")
      add_subpage(edit out, set)
    }
    :turned(stamp) => out.add("  {stamp.page} turned to {subpage_name(stamp)}")
    :toggled_reveal => out.add(if set.is_revealed { "  revealed" } else { "  concealed" })
    :revealed_itself(page) => out.add("  {page} revealed itself")
    :held(page) => out.add("  {page} held")
    :released(page) => out.add("  {page} released")
    :nothing_to_hold => out.add("  nothing to hold")
    :no_link(link) => out.add("  {link.name} leads nowhere")
  }

  out.push('\n')
}

fn add_subpage(edit out: Text, set: Receiver) {
  sheet = set.screen() else panic("the event put a page on the screen")
  if sheet.stamp.subpages > 1 { out.add(" ({subpage_name(sheet.stamp)})") }
}

fn subpage_name(stamp: Stamp) -> Text { "subpage {stamp.subpage + 1} of {stamp.subpages}" }

table changes_screen(event: Event) -> Bool {
  :ready(_) or :arrived(_, _) or :updated(_) or :turned(_) => true
  :toggled_reveal or :revealed_itself(_)                   => true
  :gave_up(_, _) or :missing(_) or :no_link(_)             => false
  :held(_) or :released(_) or :nothing_to_hold             => false
}

fn add_screen(edit out: Text, set: Receiver, look: Look) {
  sheet = set.screen() else panic("the event put a page on the screen")
  screen.decode(
    row => sheet.packets[row].bytes,
    set.is_revealed,
    line => paint.add_line(edit out, line, look),
  )
  out.push('\n')
}

fn Tally.count(edit self, event: Event) {
  match event {
    :ready(_) => {
      @seen += 1
      @ready += 1
    }
    :arrived(_, waited) => {
      @seen += 1
      @add_wait(waited)
    }
    :gave_up(_, waited) => {
      @gave_up += 1
      @add_wait(waited)
    }
    :missing(_) | :updated(_) | :turned(_) | :toggled_reveal | :no_link(_) => {}
    :held(_) | :released(_) | :nothing_to_hold | :revealed_itself(_) => {}
  }
}

fn Tally.add_wait(edit self, waited: Time) {
  @total_wait += waited
  @longest_wait = max(@longest_wait, waited)
}

fn Tally.summary_row(self, name: Str) -> List<Text> {
  [name, "{@seen}", "{@ready}", "{@gave_up}", seconds(@total_wait), seconds(@longest_wait)]
}

fn add_seconds(edit out: Text, time: Time) { out.add("{time / 100}.{time / 10 % 10}{time % 10}s") }

fn seconds(time: Time) -> Text {
  var text = ""
  add_seconds(edit text, time)
  text
}
