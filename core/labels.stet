// While links are peeled they're dealt out to a few ledgers, so that cores can update those side by
// side. They're dealt a page at a time, which shares the work evenly wherever in the network it is.
// A link's label says where it went: each ledger has a run of labels.

pub type Label = u32

pub const ledger_count = 4

// Small pages give a small network small ledgers.
type PageBits = Int where 4 <= it <= 9

// Each ledger has `ledger_size` labels. Those of its last page needn't all be in use.
pub type Labels { page_bits: PageBits, pub readonly ledger_size: u32 }
  where 0 < ledger_size <= (1 << 29) + (1 << 9)

pub fn Labels.new(link_count: Size) -> Labels {
  require link_count <= 1 << 31

  page_bits: PageBits = (link_count.bit_width() - 6).clamp(4, 9)
  Labels {
    page_bits,
    ledger_size: u32(max(link_count.ceil_div(ledger_count), 1).round_up(1 << page_bits)),
  }
}

pub inline fn Labels.page_size(self) -> Size { 1 << @page_bits }

pub inline fn Labels.of_link(self, link: u32) -> Label {
  page = link >> @page_bits
  page % ledger_count * @ledger_size
    + (((page / ledger_count) << @page_bits) | (link & u32(@page_size() - 1)))
}

pub inline fn Labels.link(self, label: Label) -> u32 {
  (ledger, place) = (label / @ledger_size, label % @ledger_size)
  (((place >> @page_bits) * ledger_count + ledger) << @page_bits) | (place & u32(@page_size() - 1))
}
