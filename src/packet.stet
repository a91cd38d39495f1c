// What goes over the air. A page is sent as 25 packets in a row: its header, 23 rows of text, and
// a row that's never displayed, which has its links and its time to reveal itself.
import ./codes { Row, screen_rows }

pub type PageNumber = Int where 100 <= it <= 899

pub const header_row = 0
pub const links_row = screen_rows
pub const packets_per_page = links_row + 1

pub type RowNumber = Int where 0 <= it < packets_per_page

pub const max_subpages = 99

pub type Subpage = Int where 0 <= it < max_subpages
pub type SubpageCount = Int where 1 <= it <= max_subpages

// A page's editions are counted from 0, and so are an edition's subpages.
pub data Stamp { page: PageNumber, edition: Size, subpage: Subpage = 0, subpages: SubpageCount = 1 }

// True if a receiver that has `stored` would want this in its place: a later edition of the same
// page, or another subpage of the same edition.
pub fn Stamp.replaces(self, stored: Stamp) -> Bool {
  claim result
    == (@page == stored.page
      and (@edition > stored.edition
        or (@edition == stored.edition and @subpage != stored.subpage)))

  if @page != stored.page { return false }
  if @edition == stored.edition { @subpage != stored.subpage } else { @edition > stored.edition }
}

pub data Packet { stamp: Stamp, row: RowNumber, bytes: Row }

// How long a page is on a screen before it reveals itself, which is from 1 to 600 seconds.
pub type RevealDelay = Int where 100 <= it <= 60_000

// The keys that lead from one page to another.
pub type Link = red | green | yellow | blue | up | down

// The row of links has a 16-bit page number for each key. Anything else means that it has no link.
pub const no_links: Row = [0; codes.columns]

pub fn read_link(bytes: Row, link: Link) -> PageNumber? {
  PageNumber.of(bytes.load_le16(2 * Int(link)))
}

pub fn write_link(edit bytes: Row, link: Link, page: PageNumber) {
  claim read_link(bytes, link) == page
  claim every other: Link {
    if other != link { read_link(bytes, other) == read_link(old bytes, other) }
  }

  bytes.store_le16(2 * Int(link), u16(page))
}

// The last 16 bits of that row are the delay. Anything out of its range means that there's none.
const reveal_delay_at = codes.columns - 2

pub fn read_reveal_delay(bytes: Row) -> RevealDelay? {
  RevealDelay.of(bytes.load_le16(reveal_delay_at))
}

pub fn write_reveal_delay(edit bytes: Row, delay: RevealDelay?) {
  claim read_reveal_delay(bytes) == delay
  claim every link: Link { read_link(bytes, link) == read_link(old bytes, link) }

  bytes.store_le16(reveal_delay_at, u16(delay else 0))
}
