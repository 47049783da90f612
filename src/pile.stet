// The words that one part of marks.csv has for one course, in the file's order.
import ./keys { Key }
import ./merger { Merger }
import ./packing { Packing, key_of }
import ./roll { Page, Roll, page_size }
import ./mark_rows { GaveUp }

pub type Pile { tag_mask: u64, full: List<Page> = [], page: Page = [], pub readonly rows: Int = 0 }

pub fn Pile.new(packing: Packing) -> Pile { Pile { tag_mask: packing.tag_mask() } }

// A student's rows often come together, and then they share a word from the start.
pub inline fn Pile.add(edit self, word: u64) {
  @rows += 1
  if edit @page.last() is some(last) and ((last ^ word) & @tag_mask) == 0 {
    last |= word
    return
  }

  if @page.size == page_size { @turn_page() }
  @page.push(word)
}

fn Pile.turn_page(edit self) {
  @full.push(@page.take())
  @page.reserve_exact(page_size)
}

// `new_keys` replace the keys from `first` up.
pub fn Pile.replace_keys(edit self, first: Key, new_keys: [Key]) {
  @full.push(@page.take())
  for edit page in @full {
    for edit word in page {
      key = key_of(word)
      if key >= first { word ^= u64(key ^ new_keys[key - first]) }
    }
  }
}

// Returns the pages of the course's roll. Gives up if a student has two rows for one component.
pub fn merge(packing: Packing, take piles: List<Pile>) -> List<Page> {
  rows = piles.sum(pile => pile.rows)
  var pages = List<Page>()
  for pile in take piles {
    pages.append(take pile.full)
    pages.push(take pile.page)
  }

  roll = Roll { packing, pages: Merger.of(packing, pages).finish() }
  if roll.count_marks() != rows { fail GaveUp {} }
  take roll.pages
}
