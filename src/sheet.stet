// One page in a receiver's memory, which is assembled a row at a time.
import ./packet {
  Link, Packet, PageNumber, RevealDelay, Stamp, header_row, links_row, packets_per_page,
}

type Filled = Int where 1 <= it <= packets_per_page

pub type Sheet {
  pub readonly stamp: Stamp,
  pub readonly packets: [Packet; packets_per_page],
  pub readonly filled: Filled,
}
  // Every row that has arrived is in its own place, and is from the same subpage and edition.
  claim every row in 0..@filled { @packets[row].stamp == @stamp and @packets[row].row == row }

pub fn Sheet.new(header: Packet) -> Sheet {
  require header.row == header_row
  claim result.stamp == header.stamp and result.filled == 1 and result.packets[0] == header

  Sheet { stamp: header.stamp, packets: [header; packets_per_page], filled: 1 }
}

pub fn Sheet.is_complete(self) -> Bool { @filled == packets_per_page }

// Keeps the packet if it's the next row of this subpage and edition, and ignores any other.
pub fn Sheet.add(edit self, heard: Packet) {
  claim if heard.stamp == old @stamp and heard.row == old @filled {
    @filled == old @filled + 1 and @packets[heard.row] == heard and @stamp == old @stamp
  } else {
    identical(self, old self)
  }

  claim every row in 0..old @filled { @packets[row] == (old @packets)[row] }

  if heard.stamp != @stamp or heard.row != @filled { return }
  @packets[heard.row] = heard
  @filled += 1
}

pub fn Sheet.link(self, link: Link) -> PageNumber? {
  require @is_complete()

  packet.read_link(@packets[links_row].bytes, link)
}

pub fn Sheet.reveal_delay(self) -> RevealDelay? {
  require @is_complete()

  packet.read_reveal_delay(@packets[links_row].bytes)
}
