// Small stations for tests to generate. They use few page numbers, so that these often meet.
import ./codes { Row }
import ./magazine { Edition, Magazine, Page }
import ./packet { Link, PageNumber, Stamp }
import ./transmitter { RowsPerFrame, Transmitter }

pub type SamplePage = Int where 100 <= it <= 107
pub type Pause = Int where 0 <= it <= 400
type Few = Int where 0 <= it <= 12
pub type FewSubpages = Int where 1 <= it <= 3
pub type ShortDwell = Int where 100 <= it <= 300
type LastPress = Int where 0 <= it <= 6000

pub data Draft {
  page: SamplePage,
  after: Pause,
  popularity: u8,
  links: [SamplePage?; 4],
  subpages: FewSubpages = 1,
  dwell: ShortDwell = 100,
  reveal_delay: ShortDwell? = none,
}

pub data Station {
  drafts: List<Draft>,
  spare: Few,
  rows_per_frame: RowsPerFrame,
  last_press: LastPress = 0,
}

// Every row of a sample says where it belongs.
pub fn sample_row(stamp: Stamp, row: Int) -> Row {
  var bytes = codes.blank_row
  label = "page {stamp.page} edition {stamp.edition}.{stamp.subpage} row {row}"
  bytes[..label.size].copy_from(label)
  bytes
}

pub fn draft(
  page: SamplePage,
  links: [SamplePage?; 4] = [none; 4],
  after: Pause = 0,
  subpages: FewSubpages = 1,
  dwell: ShortDwell = 100,
  reveal_delay: ShortDwell? = none,
) -> Draft {
  Draft { page, after, popularity: 1, links, subpages, dwell, reveal_delay }
}

// A page's first draft is on the air from the start, and each of the others follows the one before.
pub fn Station.on_air(self) -> Transmitter {
  drafts = if @drafts.is_empty() { [draft(100)] } else { @drafts }
  var pages = List<Page>()
  for number in 100..=107 {
    var editions = List<Edition>(), popularity = 0, dwell = 100, from = 0
    for one in drafts {
      if one.page != number { continue }
      if editions.is_empty() {
        popularity = one.popularity
        dwell = one.dwell
      } else {
        from += 1 + one.after
      }

      var subpages = List.filled(one.subpages, [codes.blank_row; 23]), links = packet.no_links
      for subpage in 0..one.subpages {
        stamp = Stamp { page: number, edition: editions.size, subpage }
        for row in 1..24 { subpages[subpage][row - 1] = sample_row(stamp, row) }
      }

      for key, target in one.links {
        if target is some(page) { packet.write_link(edit links, Link.all[key], page) }
      }

      editions.push(Edition { from, subpages, links, reveal_delay: one.reveal_delay })
    }

    if not editions.is_empty() { pages.push(Page { number, popularity, dwell, editions }) }
  }

  Transmitter(Magazine { name: copy "TEST".bytes, pages }, @spare, @rows_per_frame, @last_press)
}
