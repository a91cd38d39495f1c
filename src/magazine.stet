// The pages that a station has to send.
import ./codes { Row, screen_rows }
import ./packet { PageNumber, RevealDelay, max_subpages }
import ./schedule { Popularity }

// Hundredths of a second since the station went on the air.
pub type Time = Size

// This is over 30,000 years. It keeps the count of packets well within a Size.
pub const max_seconds = 1_000_000_000_000

pub const body_rows = screen_rows - 1

pub type Body = [Row; body_rows]

pub data Edition { from: Time, subpages: List<Body>, links: Row, reveal_delay: RevealDelay? = none }
  where 1 <= subpages.size <= max_subpages

// How long each of a page's subpages stays on the air, which is from 1 to 600 seconds.
pub type Dwell = Int where 100 <= it <= 60_000

pub data Page { number: PageNumber, popularity: Popularity, dwell: Dwell, editions: List<Edition> }
  where editions.size > 0 and editions[0].from == 0,
    every i in 1..editions.size { editions[i - 1].from < editions[i].from }

// The station's name goes in the header of every page, between the number and the clock.
pub const max_name_size = 26

pub data Magazine { name: List<u8>, pages: List<Page> }
  where name.size <= max_name_size,
    pages.size > 0,
    every i in 1..pages.size { pages[i - 1].number < pages[i].number }

// Returns the position of the latest edition that has been published by this time.
pub fn Page.edition_at(self, time: Time) -> Size {
  claim result < @editions.size
  claim every i, edition in @editions { (edition.from <= time) == (i <= result) }

  @editions.partition_point(edition => edition.from <= time) - 1
}
