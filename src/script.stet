// Reads a station's script: its pages, their editions, and its viewers' presses. README.md
// describes the format.
import ./codes
import ./magazine { Edition, Magazine, Page, Time, body_rows, max_name_size, max_seconds }
import ./markup
import ./packet { Link, PageNumber }
import ./receiver { Key }
import ./schedule { Popularity }
import ./screen
import ./viewing { Press }

pub data Viewer { name: Text, presses: List<Press> }
pub data Script { magazine: Magazine, viewers: List<Viewer> }

// A mistake in the script as a whole has no line.
pub data Mistake { line: Size?, message: Text }

table Problem      | message: Str {
  not_utf8         | "the line isn't UTF-8"
  unknown_line     | "expected station, page or viewer, or a line that belongs under one"
  long_name        | "a station's name has room for 26 cells"
  bad_page_line    | "expected `page NUMBER`, and then `popularity COUNT`, `at SECONDS` or nothing"
  bad_page_number  | "a page number is from 100 to 899"
  bad_popularity   | "a popularity is a whole number, from 0 to 2^63 - 1"
  bad_time         | "a time is under a trillion seconds, to two places at most, as in 12.25"
  repeated_page    | "this page is already there. For a new edition, add `at SECONDS`"
  no_first_edition | "a page's first edition has to come first, and has no `at`"
  early_edition    | "an edition has to be later than the one before it"
  bad_links        | "expected up to four pages, for red, green, yellow and blue, or - for none"
  too_many_rows    | "a page has only 23 rows"
  no_picture       | "pixels need a `picture` line above them"
  bad_viewer_name  | "a viewer needs a name, with no control characters"
  bad_key          | "expected keys: digits, red, green, yellow, blue, up, down or reveal"
  early_press      | "a viewer's presses have to be in order of time"
}

data Picture { margin: List<u8>, lines_drawn: Size = 0 }

// The edition that's being written, which is the last one of its page.
data Desk {
  page: PageNumber,
  rows_used: Size = 0,
  is_next_covered: Bool = false,  // The next row is under a double-height one, and won't be seen.
  picture: Picture? = none,
}

data Draft { popularity: Popularity, editions: List<Edition> }

type Section = top | page(Desk) | viewer

type Parser {
  name: List<u8> = copy "CAROUSEL".bytes,
  drafts: Map<PageNumber, Draft> = Map(),
  viewers: List<Viewer> = [],
  section: Section = :top,
}

pub fn parse(input: [u8]) -> Script fails Mistake {
  var parser = Parser {}, number = 0
  for line in (input.strip_prefix("\u{feff}") else input).split('\n') {
    number += 1
    parser.read_line(line) catch e {
      message = match e {
        Problem(problem) => problem.message
        markup.Problem(problem) => problem.message
      }

      fail Mistake { line: number, message }
    }
  }

  Parser { name, drafts, viewers, .. } = take parser
  if drafts.is_empty() {
    fail Mistake { line: none, message: "the magazine has no pages" }
  }

  var pages = List<Page>()
  for page, draft in take drafts {
    pages.push(Page { number: page, popularity: draft.popularity, editions: draft.editions })
  }

  pages.sort_by(page => page.number)
  Script { magazine: Magazine { name, pages }, viewers }
}

fn Parser.read_line(edit self, bytes: [u8]) {
  line = bytes.trim().utf8() else fail Problem.not_utf8
  if line.is_empty() or line.starts_with("#") { return }

  word = line[..line.find_in(blanks) else line.size]
  rest = line[word.size..].trim_start()
  match word {
    "station" => @name_station(rest)
    "page" => @start_page(rest)
    "viewer" => @start_viewer(rest)
    else => match edit @section {
      :page(desk) => {
        edit draft = @drafts.get(desk.page) else panic("the desk's page has a draft")
        desk.read_line(edit draft.editions[draft.editions.size - 1], line, word, rest)
      }
      :viewer if line[0].is_digit() => @viewers[@viewers.size - 1].add_presses(word, rest)
      else => fail Problem.unknown_line
    }
  }
}

const blanks = ascii_set(" \t")

fn Parser.name_station(edit self, text: Str) {
  @name = markup.to_bytes(text, room: max_name_size) catch :too_wide { fail Problem.long_name }
  @section = :top
}

fn Parser.start_page(edit self, text: Str) {
  words = text.words().list()
  page = parse_page(words.first() else fail Problem.bad_page_line)
  match words[1..] {
    [] => @add_page(page, popularity: 1)
    ["popularity", count] => @add_page(page, parse_popularity(count))
    ["at", time] => @add_edition(page, parse_time(time))
    else => fail Problem.bad_page_line
  }

  @section = :page(Desk { page })
}

fn Parser.add_page(edit self, page: PageNumber, popularity: Popularity) {
  if @drafts.has(page) { fail Problem.repeated_page }
  first = Edition { from: 0, body: [codes.blank_row; body_rows], links: packet.no_links }
  @drafts[page] = Draft { popularity, editions: [first] }
}

// A new edition starts with blank rows, and with the links of the one before.
fn Parser.add_edition(edit self, page: PageNumber, from: Time) {
  edit draft = @drafts.get(page) else fail Problem.no_first_edition
  before = draft.editions[draft.editions.size - 1]
  if from <= before.from { fail Problem.early_edition }
  links = before.links
  draft.editions.push(Edition { from, body: [codes.blank_row; body_rows], links })
}

fn Desk.read_line(edit self, edit edition: Edition, line: Str, word: Str, rest: Str) {
  if line.strip_prefix("|") is some(text) {
    @picture = none
    @add_row(edit edition, markup.to_bytes(text))
  } else if line.strip_prefix(":") is some(pixels) {
    @add_pixels(edit edition, pixels)
  } else if word == "picture" {
    @picture = Picture { margin: markup.picture_margin(rest) }
  } else if word == "links" {
    edition.links = parse_links(rest)
  } else {
    fail Problem.unknown_line
  }
}

fn Desk.add_row(edit self, edit edition: Edition, bytes: [u8]) {
  if @rows_used == body_rows { fail Problem.too_many_rows }
  row = markup.to_row(bytes)
  edition.body[@rows_used] = row
  @rows_used += 1
  @is_next_covered = not @is_next_covered and screen.is_tall(row)
}

fn Desk.add_pixels(edit self, edit edition: Edition, pixels: Str) {
  picture = @picture else fail Problem.no_picture
  line = picture.lines_drawn % 3
  if line == 0 {
    if @is_next_covered { @add_row(edit edition, []) }
    @add_row(edit edition, picture.margin)
  }

  markup.draw_pixels(edit edition.body[@rows_used - 1], picture.margin.size, line, pixels)
  @picture = Picture { ..picture, lines_drawn: picture.lines_drawn + 1 }
}

fn Parser.start_viewer(edit self, name: Str) {
  if name.is_empty() or name.chars.any(char => char.is_unsafe_to_print()) {
    fail Problem.bad_viewer_name
  }

  @viewers.push(Viewer { name, presses: [] })
  @section = :viewer
}

fn Viewer.add_presses(edit self, seconds: Str, keys: Str) {
  time = parse_time(seconds)
  if @presses.last() is some(last) and time < last.time { fail Problem.early_press }
  if keys.is_empty() { fail Problem.bad_key }
  for word in keys.words() {
    if word.bytes.all(byte => byte.is_digit()) {
      for digit in word.bytes { @presses.push(Press { time, key: :digit(digit - '0') }) }
    } else {
      @presses.push(Press { time, key: parse_named_key(word) })
    }
  }
}

fn parse_named_key(word: Str) -> Key {
  if word == "reveal" { return :reveal_key }
  :link(Link.from_name(word) else fail Problem.bad_key)
}

fn parse_links(text: Str) -> codes.Row {
  colors: [Link; 4] = [:red, :green, :yellow, :blue]
  var links = packet.no_links
  for position, word in text.words().list() {
    color = colors.get(position) else fail Problem.bad_links
    if word != "-" { packet.write_link(edit links, color, parse_page(word)) }
  }

  links
}

fn parse_page(word: Str) -> PageNumber {
  number = word.parse_digits(10) else fail Problem.bad_page_number
  PageNumber.of(number) else fail Problem.bad_page_number
}

fn parse_popularity(word: Str) -> Popularity {
  word.parse_digits(10) else fail Problem.bad_popularity
}

fn parse_time(word: Str) -> Time {
  (whole, after_point) = word.cut('.')
  fraction = after_point else "0"
  seconds = whole.parse_digits(10) else fail Problem.bad_time
  parts = fraction.parse_digits(10) else fail Problem.bad_time
  if seconds >= max_seconds or fraction.size > 2 { fail Problem.bad_time }
  seconds * 100 + if fraction.size == 1 { parts * 10 } else { parts }
}
