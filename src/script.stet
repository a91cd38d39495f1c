// Reads a station's script: its pages, their editions, and its viewers' presses. README.md
// describes the format.
import ./codes
import ./magazine {
  Body, Dwell, Edition, Magazine, Page, Time, body_rows, max_name_size, max_seconds,
}
import ./markup
import ./packet { Link, PageNumber, RevealDelay, max_subpages }
import ./receiver { Key }
import ./schedule { Popularity }
import ./screen
import ./viewing { Press }

pub data Viewer { name: Text, presses: List<Press> }
pub data Script { magazine: Magazine, viewers: List<Viewer> }

// A mistake in the script as a whole has no line.
pub data Mistake { line: Size?, message: Text }

table Problem      | message: Str {
  not_utf8         | "the line isn't UTF-8"
  unknown_line     | "expected station, page or viewer, or a line that belongs under one"
  long_name        | "a station's name has room for 26 cells"
  bad_page_line    | "expected `page N [popularity COUNT] [every SECONDS]` or `page N at SECONDS`"
  bad_page_number  | "a page number is from 100 to 899"
  bad_popularity   | "a popularity is a whole number, from 0 to 2^63 - 1"
  bad_time         | "a time is under a trillion seconds, to two places at most, as in 12.25"
  bad_dwell        | "`every` takes from 1 to 600 seconds, to two places at most"
  edition_dwell    | "`every` goes on a page's first line, for all its editions"
  repeated_page    | "this page is already there. For a new edition, add `at SECONDS`"
  no_first_edition | "a page's first edition has to come first, and has no `at`"
  early_edition    | "an edition has to be later than the one before it"
  after_week       | "with `next` in a script, no time can be over 604800 seconds"
  bad_links        | "expected up to four pages, for red, green, yellow and blue, or - for none"
  too_many_rows    | "a page has only 23 rows"
  stray_next       | "`next` belongs under a page"
  too_many_nexts   | "an edition has at most 99 subpages"
  bad_reveal       | "`reveal` takes from 1 to 600 seconds, to two places at most"
  stray_reveal     | "`reveal SECONDS` belongs under a page"
  no_picture       | "pixels need a `picture` line above them"
  no_colon         | "a line of pixels starts with a colon. If this is a comment, put a word in it"
  bad_viewer_name  | "a viewer needs a name, with no control characters"
  bad_key          | "expected keys: digits, red, green, yellow, blue, up, down, reveal or hold"
  early_press      | "a viewer's presses have to be in order of time"
}

// A line without the blanks at its ends, and the same split after its first word.
data Line { number: Size, text: Str, word: Str, rest: Str }

data Picture {
  margin: List<u8>,
  last_line_number: Size,  // That of its latest line of pixels, or else of its `picture` line.
  lines_drawn: Size = 0,
}

// The subpage that's being written, which is the last one of its page's last edition.
data Desk {
  page: PageNumber,
  rows_used: Size = 0,
  is_next_covered: Bool = false,  // The next row is under a double-height one, and won't be seen.
  picture: Picture? = none,
}

data Draft { popularity: Popularity, dwell: Dwell, editions: List<Edition> }

const default_dwell: Dwell = 800
const blank_body: Body = [codes.blank_row; body_rows]

type Section = top | page(Desk) | viewer

type Parser {
  name: List<u8> = copy "CAROUSEL".bytes,
  drafts: Map<PageNumber, Draft> = Map(),
  viewers: List<Viewer> = [],
  section: Section = :top,
  line_number: Size = 0,
  week_limit: WeekLimit = WeekLimit {},
}

pub fn parse(input: [u8]) -> Script fails Mistake {
  var parser = Parser {}
  for line in (input.strip_prefix("\u{feff}") else input).split('\n') {
    parser.read_line(line) catch e {
      fail match e {
        Problem(problem) => Mistake { line: parser.line_number, message: problem.message }
        markup.Problem(problem) => Mistake { line: parser.line_number, message: problem.message }
        LateLine(late) => Mistake { line: late.number, message: Problem.after_week.message }
      }
    }
  }

  Parser { name, drafts, viewers, .. } = take parser
  if drafts.is_empty() {
    fail Mistake { line: none, message: "the magazine has no pages" }
  }

  var pages = List<Page>()
  for page, draft in take drafts {
    Draft { popularity, dwell, editions } = take draft
    pages.push(Page { number: page, popularity, dwell, editions })
  }

  pages.sort_by(page => page.number)
  Script { magazine: Magazine { name, pages }, viewers }
}

fn Parser.read_line(edit self, bytes: [u8]) {
  @line_number += 1
  text = bytes.trim().utf8() else fail Problem.not_utf8

  // Pixels that have lost their colon could pass for a comment, so they're looked for first.
  if @is_directly_under_picture() and is_bare_pixels(text) { fail Problem.no_colon }
  if text.is_empty() or text.starts_with("#") { return }

  word = text[..text.find_in(blanks) else text.size]
  rest = text[word.size..].trim_start()
  match word {
    "station" => @name_station(rest)
    "page" => @start_page(rest)
    "viewer" => @start_viewer(rest)
    "next" if rest.is_empty() => @start_subpage()
    else => match edit @section {
      :page(desk) => {
        line = Line { number: @line_number, text, word, rest }
        desk.read_line(edit last_edition(edit @drafts, desk.page), line)
      }
      :viewer if text[0].is_digit() => {
        time = parse_time(word)
        @viewers[@viewers.size - 1].add_presses(time, rest)
        @week_limit.note_time(time, @line_number)
      }
      else => fail if word == "reveal" { Problem.stray_reveal } else { Problem.unknown_line }
    }
  }
}

const blanks = ascii_set(" \t")

fn Parser.is_directly_under_picture(self) -> Bool {
  @section is :page(desk) and desk.picture?.last_line_number == @line_number - 1
}

fn is_bare_pixels(line: Str) -> Bool { not line.is_empty() and line.bytes.all(markup.is_pixel) }

fn Parser.name_station(edit self, text: Str) {
  @name = markup.to_bytes(text, room: max_name_size) catch :too_wide { fail Problem.long_name }
  @section = :top
}

fn Parser.start_page(edit self, text: Str) {
  words = text.words().list()
  page = parse_page(words.first() else fail Problem.bad_page_line)
  match words[1..] {
    [] => @add_page(page, popularity: 1)
    ["popularity", count] => @add_page(page, parse_popularity(count))
    ["every", time] => @add_page(page, popularity: 1, dwell: parse_dwell(time))
    ["popularity", count, "every", time] =>
      @add_page(page, parse_popularity(count), parse_dwell(time))
    ["at", time] => @add_edition(page, parse_time(time))
    ["at", _, "every", _] => fail Problem.edition_dwell
    else => fail Problem.bad_page_line
  }

  @section = :page(Desk { page })
}

fn Parser.add_page(
  edit self,
  page: PageNumber,
  popularity: Popularity,
  dwell: Dwell = default_dwell,
) {
  if @drafts.has(page) { fail Problem.repeated_page }
  first = Edition { from: 0, subpages: [blank_body], links: packet.no_links }
  @drafts[page] = Draft { popularity, dwell, editions: [first] }
}

// A new edition starts with one blank subpage, and with the links of the one before.
fn Parser.add_edition(edit self, page: PageNumber, from: Time) {
  edit draft = @drafts.get(page) else fail Problem.no_first_edition
  before = draft.editions[draft.editions.size - 1]
  if from <= before.from { fail Problem.early_edition }
  links = before.links
  draft.editions.push(Edition { from, subpages: [blank_body], links })
  @week_limit.note_time(from, @line_number)
}

fn Parser.start_subpage(edit self) {
  :page(Desk { page, .. }) = @section else fail Problem.stray_next
  edit edition = last_edition(edit @drafts, page)
  if edition.subpages.size == max_subpages { fail Problem.too_many_nexts }
  edition.subpages.push(blank_body)
  @week_limit.note_subpage()
  @section = :page(Desk { page })
}

fn last_edition(drafts: Map<PageNumber, Draft>, page: PageNumber) -> edit Edition {
  edit draft = drafts.get(page) else panic("the desk's page has a draft")
  draft.editions[draft.editions.size - 1]
}

fn Desk.read_line(edit self, edit edition: Edition, line: Line) {
  last = edition.subpages.size - 1
  if line.text.strip_prefix("|") is some(text) {
    @picture = none
    @add_row(edit edition.subpages[last], markup.to_bytes(text))
  } else if line.text.strip_prefix(":") is some(pixels) {
    @add_pixels(edit edition.subpages[last], pixels, line.number)
  } else if line.word == "picture" {
    @picture = Picture { margin: markup.picture_margin(line.rest), last_line_number: line.number }
  } else if line.word == "links" {
    edition.links = parse_links(line.rest)
  } else if line.word == "reveal" {
    edition.reveal_delay = parse_reveal_delay(line.rest)
  } else {
    fail Problem.unknown_line
  }
}

fn Desk.add_row(edit self, edit body: Body, bytes: [u8]) {
  if @rows_used == body_rows { fail Problem.too_many_rows }
  row = markup.to_row(bytes)
  body[@rows_used] = row
  @rows_used += 1
  @is_next_covered = not @is_next_covered and screen.is_tall(row)
}

fn Desk.add_pixels(edit self, edit body: Body, pixels: Str, line_number: Size) {
  picture = @picture else fail Problem.no_picture
  line = picture.lines_drawn % 3
  if line == 0 {
    if @is_next_covered { @add_row(edit body, []) }
    @add_row(edit body, picture.margin)
  }

  markup.draw_pixels(edit body[@rows_used - 1], picture.margin.size, line, pixels)
  @picture = Picture {
    ..picture,
    last_line_number: line_number,
    lines_drawn: picture.lines_drawn + 1,
  }
}

fn Parser.start_viewer(edit self, name: Str) {
  if name.is_empty() or name.chars.any(char => char.is_unsafe_to_print()) {
    fail Problem.bad_viewer_name
  }

  @viewers.push(Viewer { name, presses: [] })
  @section = :viewer
}

fn Viewer.add_presses(edit self, time: Time, keys: Str) {
  if @presses.last() is some(last) and time < last.time { fail Problem.early_press }
  if keys.is_empty() { fail Problem.bad_key }
  for word in keys.words() {
    if word.bytes.all(byte => byte.is_digit()) {
      for digit in word.bytes { @presses.push(Press { time, key: :digit(digit - '0') }) }
    } else {
      @presses.push(Press { time, key: parse_named_key(word) })
    }
  }
}

// In a script that has subpages, no press or edition can be later than a week. The `next` may come
// before the late line or after it, so the mistake is found when the second of them is read.
data WeekLimit { has_subpages: Bool = false, first_late_line: LateLine? = none }

data LateLine { number: Size }

const week: Time = 60_480_000

fn WeekLimit.note_time(edit self, time: Time, line_number: Size) {
  if time <= week or @first_late_line is not none { return }
  @first_late_line = LateLine { number: line_number }
  @enforce()
}

fn WeekLimit.note_subpage(edit self) {
  @has_subpages = true
  @enforce()
}

fn WeekLimit.enforce(self) {
  if @has_subpages and @first_late_line is some(late) { fail late }
}

fn parse_named_key(word: Str) -> Key {
  if word == "reveal" { return :reveal_key }
  if word == "hold" { return :hold }
  :link(Link.from_name(word) else fail Problem.bad_key)
}

fn parse_links(text: Str) -> codes.Row {
  colors: [Link; 4] = [:red, :green, :yellow, :blue]
  var links = packet.no_links
  for position, word in text.words().list() {
    color = colors.get(position) else fail Problem.bad_links
    if word != "-" { packet.write_link(edit links, color, parse_page(word)) }
  }

  links
}

fn parse_page(word: Str) -> PageNumber {
  number = word.parse_digits(10) else fail Problem.bad_page_number
  PageNumber.of(number) else fail Problem.bad_page_number
}

fn parse_popularity(word: Str) -> Popularity {
  word.parse_digits(10) else fail Problem.bad_popularity
}

fn parse_dwell(word: Str) -> Dwell {
  time = parse_time(word) catch _ { fail Problem.bad_dwell }
  Dwell.of(time) else fail Problem.bad_dwell
}

fn parse_reveal_delay(text: Str) -> RevealDelay {
  time = parse_time(text) catch _ { fail Problem.bad_reveal }
  RevealDelay.of(time) else fail Problem.bad_reveal
}

fn parse_time(word: Str) -> Time {
  (whole, after_point) = word.cut('.')
  fraction = after_point else "0"
  seconds = whole.parse_digits(10) else fail Problem.bad_time
  parts = fraction.parse_digits(10) else fail Problem.bad_time
  if seconds >= max_seconds or fraction.size > 2 { fail Problem.bad_time }
  seconds * 100 + if fraction.size == 1 { parts * 10 } else { parts }
}
