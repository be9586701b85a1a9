// The ledger has the checksum that each page was last committed with. A page's own checksum can't
// tell it from an earlier version of itself, which a lost write or a backup of a busy store leaves.
//
// The ledger is a tree of sheets, numbered as in a heap. Sheet n has the checksums of the nth run
// of `pages_per_sheet` pages, and the seals of the sheets below it. The header has the seal of
// sheet 0. So all that a command reads is from the same commit as the header.
part of pager

fn parent_of(index: Size) -> Size { (index - 1) / children_per_sheet }
fn slot_of(index: Size) -> Size { (index - 1) % children_per_sheet }

// Returns none if the sheet has never been saved.
fn Pager.seal(edit self, index: Size) -> Seal? fails Damaged | io.Error {
  if index == 0 { @header().ledger } else { @sheet(parent_of(index)).children[slot_of(index)] }
}

fn Pager.sheet(edit self, index: Size) -> edit Sheet fails Damaged | io.Error {
  if not @sheets.has(index) {
    @sheets[index] = if @seal(index) is some(seal) { @load_sheet(seal) } else { Sheet.new() }
  }

  @sheets[index]
}

fn Pager.load_sheet(self, seal: Seal) -> Sheet {
  found = @changed.get(seal.number) else @load_version(seal.number, seal.checksum)
  :sheet(sheet) = found else fail wrong_kind(seal.number)
  sheet
}

// Returns none for a page that isn't in the ledger, as in an unlabeled store (formats.stet).
fn Pager.committed_checksum(edit self, number: Number) -> u32? fails Damaged | io.Error {
  checksum = @sheet(number / pages_per_sheet).checksums[number % pages_per_sheet]
  if checksum == 0 { none } else { checksum }
}

fn Pager.update_ledger(edit self) {
  @enter(@changed.keys().filter(number => @changed[number] is :node(_) | :free(_)))
}

// Reads every page, and enters it as it is. An unlabeled store's ledger lacks some or all of them.
pub fn Pager.complete_ledger(edit self) {
  own = Set.of(@ledger_pages() + [0])
  numbers = List.filled_by(@header().page_count, number => Number(number))
  @enter(numbers.filter(number => not own.has(number)))
}

// Enters the pages in the ledger, which changes its sheets and the header in turn.
fn Pager.enter(edit self, numbers: [Number]) {
  for index, group in numbers.group_by(number => Size(number / pages_per_sheet)) {
    for number in group {
      checksum = page.checksum_of(number, @page(number))
      @sheet(index).checksums[number % pages_per_sheet] = checksum
    }

    @seal_upward(index)
  }
}

// Makes the sheet a changed page, and does the same for those above it.
fn Pager.seal_upward(edit self, index: Size) fails Damaged | io.Error {
  number = @seal(index)?.number else @grow()
  contents = Page.sheet(@sheet(index))
  seal = Seal { number, checksum: page.checksum_of(number, contents) }
  @put(number, contents)
  if index == 0 {
    return @put(0, :header(Header { ..@header(), ledger: seal }))
  }

  @sheet(parent_of(index)).children[slot_of(index)] = seal
  @seal_upward(parent_of(index))
}

// Reads the whole ledger, and returns the numbers of its own pages.
fn Pager.ledger_pages(edit self) -> List<Number> {
  var numbers = List<Number>()
  for index in 0..@header().page_count.ceil_div(pages_per_sheet) {
    _ = @sheet(index)
    if @seal(index) is some(seal) { numbers.push(seal.number) }
  }

  numbers
}
