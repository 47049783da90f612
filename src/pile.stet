// The words that one part of marks.csv has for one course, in the order that their students first
// appear. A student may have several, until the pile is merged.
import ./keys { Key }
import ./merger { Merger }
import ./packing { Packing, replace_keys }
import ./roll { Page, page_size }

// `merged_size` is how many words it had when it was last merged.
pub type Pile { tag_mask: u64, full: List<Page> = [], page: Page = [], merged_size: Size = 0 }

pub fn Pile.new(packing: Packing) -> Pile { Pile { tag_mask: packing.tag_mask() } }

pub fn Pile.size(self) -> Size { @full.sum(page => page.size) + @page.size }

// A student's rows often come together, and then they share a word from the start.
pub inline fn Pile.add(edit self, word: u64) {
  if edit @page.last() is some(last) and ((last ^ word) & @tag_mask) == 0 {
    last |= word
    return
  }

  if @page.size == page_size { @turn_page() }
  @page.prefetch(@page.size + 16)
  @page.push(word)
}

pub fn Pile.add_all(edit self, words: [u64]) {
  var at: Size = 0
  while at < words.size {
    if @page.size == page_size { @turn_page() }
    fitting = words[at..].first_items(page_size - @page.size)
    @page.extend(fitting)
    at += fitting.size
  }
}

fn Pile.turn_page(edit self) {
  @full.push(@page.take())
  @page.reserve_exact(page_size)
}

// Whether its students are likely to come again, because the rows are on to another component. A
// pile has to double between merges, so that they take linear time however the rows are mixed.
pub fn Pile.is_worth_merging(self, packing: Packing, next: u64) -> Bool {
  @page.last() is some(last)
    and not packing.share_a_field(last, next)
    and @size() >= 2 * @merged_size
}

// Leaves the pile empty, and nothing may be added to it until `end_merge`.
pub fn Pile.start_merge(edit self, packing: Packing) -> Merger {
  Merger.of(packing, @take_pages(), times: min(packing.fields.size, 8))
}

pub fn Pile.end_merge(edit self, take merger: Merger) {
  @full = merger.finish()
  @merged_size = @size()
}

fn Pile.take_pages(edit self) -> List<Page> {
  @close()
  @full.take()
}

// Gives back the room on its last page.
pub fn Pile.close(edit self) {
  if @page.is_empty() { return }
  @page.shrink_to_fit()
  @full.push(@page.take())
}

// `new_keys` replace the names' keys.
pub fn Pile.replace_keys(edit self, new_keys: [Key]) {
  @close()
  for edit page in @full { replace_keys(edit page, new_keys) }
}

// Returns the pages of a course's roll. `is_by_student` says that each student's rows came
// together.
pub fn merge(packing: Packing, take piles: List<Pile>, is_by_student: Bool) -> List<Page> {
  is_merged = (is_by_student and packing.width == 1)
    or piles.any(pile => pile.merged_size == piles.sum(other => other.size()))
  var pages = List<Page>()
  for edit pile in piles { pages.append(pile.take_pages()) }

  if is_merged { pages } else { Merger.of(packing, pages).finish() }
}
