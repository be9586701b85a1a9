// Keeps a store's pages in its folder, and changes any number of them all or nothing.
//
// Changed pages stay in memory until `commit`, which saves them as the file `journal`, writes them
// in place in the file `pages`, and then removes the journal. Saving the journal is what commits
// them. If `open` finds one, it takes those pages as changed again, so reading a store never writes
// to it, and the next commit finishes the interrupted one.
part ledger

import crc
import io
import ./late_failure { LateFailure, after_saving }
import ./page {
  Damaged, Header, Node, Number, Page, Seal, Sheet, children_per_sheet, page_size, pages_per_sheet,
}

const max_cached_pages = 4096

pub type Pager {
  folder: Path,
  file: io.File,
  // The pages below this number were synced to the file by a commit that finished.
  settled_count: Number,
  // That commit's number, if a journal has later ones. Otherwise it's the header's.
  settled_commit: Size?,
  changed: Map<Number, Page>,
  cached: Map<Number, Page> = Map(),
  // The ledger's sheets that have been read, by their place in it.
  sheets: Map<Size, Sheet> = Map(),
}
  claim @file.name == pages_path(@folder).display()

fn pages_path(folder: Path) -> Path { "{folder}/pages" }
fn journal_path(folder: Path) -> Path { "{folder}/journal" }

// A save can fail once its file is in place, and then nothing shows whether that will last. So this
// returns false only if it finds no file, or another one.
fn may_have_saved(path: Path, bytes: [u8]) -> Bool {
  found = io.read(path, max_bytes: bytes.size) catch e {
    return e.reason is not :missing | :too_large
  }

  found == bytes
}

// Passes on the failure of a save that would have made a change, as a late one if it may have.
fn fail_to_save(path: Path, bytes: [u8], error: io.Error) {
  if not may_have_saved(path, bytes) { fail error }
  fail LateFailure { cause: :disk(error), outcome: :maybe_saved }
}

// Makes a store whose pages from 1 up are `roots`. It fails if there's one already.
pub fn create(folder: Path, roots: [Node]) {
  // It never writes over a file.
  claim never uses files except [files.read, io.make_folders, io.save_new]

  // A journal that has lost its store would be taken for this one's.
  if io.exists(journal_path(folder)) { fail io.error(journal_path(folder), :exists) }

  leaves = List.filled_by(roots.size, at => page.encode(at + 1, :node(roots[at])))
  var sheet = Sheet.new()
  for at, leaf in leaves { sheet.checksums[at + 1] = page.stored_checksum(leaf) }
  last = roots.size + 1
  ledger = page.encode(last, :sheet(sheet))
  seal = Seal { number: last, checksum: page.stored_checksum(ledger) }
  header = page.encode(0, :header(Header { page_count: last + 1, first_free: 0, ledger: seal }))
  io.make_folders(folder)
  contents = header + leaves.join([]) + ledger
  io.save_new(pages_path(folder), contents) catch e {
    // Another store that's still new has these very bytes.
    if e.reason is :exists { fail e }
    fail_to_save(pages_path(folder), contents, e)
  }
}

// Waits for its turn, and has the store to itself until the Pager is dropped.
pub fn open(folder: Path) -> Pager {
  claim if succeeds { result.folder == folder }

  // It changes no file.
  claim never uses files except [
    files.read,
    io.open_to_write,
    io.lock,
    io.File.lock,
    io.sync_parent,
  ]
  claim before io.open_to_write(_, may_create, _) { not may_create }

  // It only looks for a journal, or measures the file, once the store is its own.
  claim before io.File.lock(file, _, is_shared) {
    file.name == pages_path(folder).display() and not is_shared
  }

  claim before io.read(path, _) { path == journal_path(folder) and io.File.lock returned _ }
  claim before io.File.size(_) { io.File.lock returned _ }

  // A power cut can't take away a journal that it has used.
  claim if succeeds {
    after io.read(path, _) returned _ { io.sync_parent(path) returned _ }
  }

  file = io.open_to_write(pages_path(folder), create: false)

  // Whoever is next holds the folder's lock while it waits. Without that, a collector that reopens
  // the store right after each step would never let an edit in.
  _next_in_line = io.lock("{folder}/")
  file.lock()

  journal = io.read(journal_path(folder)) catch io.Error { reason: :missing, .. } {
    settled_count = file.size() / page_size
    return Pager { folder, file, settled_count, settled_commit: none, changed: Map() }
  }

  // Its writer may have died before the name was durable.
  io.sync_parent(journal_path(folder))
  (settled_count, settled_commit, changed) = decode_journal(journal)
  pager = Pager { folder, file, settled_count, settled_commit, changed }
  pager.check_journal_follows(settled_commit)
  pager
}

// The file has to be at the settled commit, or at one that's in the journal. A backup or a restore
// can leave any other journal, which would undo newer work or skip some.
fn Pager.check_journal_follows(self, settled_commit: Size) {
  // A crash may have torn the file's header, and then the journal is what mends it.
  in_file = commit_in(@load_version(0, none)) catch Damaged(_) { return }
  latest = if @changed.get(0) is some(header) { commit_in(header) } else { settled_commit }
  if not settled_commit <= in_file <= latest {
    fail Damaged { what: "the journal is older or newer than the pages" }
  }
}

fn commit_in(first_page: Page) -> Size {
  :header(header) = first_page else fail wrong_kind(0)
  header.commit
}

// A journal has the settled count, then each page's number and bytes, the settled commit's number,
// and last a checksum. An unlabeled store's journal lacks that number (formats.stet).
const record_size = 8 + page_size

// The journal's record with this index is of `bytes`, which belong at the offset `at`.
spec fn is_record(journal: [u8], index: Int, at: Int, bytes: [u8]) -> Bool {
  start = 8 + index * record_size
  0 <= index
    and start + record_size <= journal.size - 12
    and at == little_endian(journal[start..start + 8]) * page_size
    and bytes == journal[start + 8..start + record_size]
}

fn encode_journal(
  settled_count: Number,
  settled_commit: Size,
  pages: Map<Number, Page>,
) -> List<u8> {
  claim result.size == 20 + pages.size * record_size

  var bytes = List<u8>()
  bytes.put_le64(u64(settled_count))
  for number in pages.keys().sorted() {
    bytes.put_le64(u64(number))
    bytes.append(page.encode(number, pages[number]))
  }

  bytes.put_le64(u64(settled_commit))
  bytes.put_le32(crc.crc32c(0, bytes))
  bytes
}

fn record_count(journal: [u8]) -> Int { (journal.size - 12) / record_size }

fn record_at(journal: [u8], index: Int) -> [u8] {
  journal[8 + index * record_size..][..record_size]
}

fn number_in(bytes: [u8]) -> Number {
  Number.of(bytes.load_le64(0)) else fail Damaged { what: "the journal has a bad number" }
}

fn decode_journal(journal: [u8]) -> (Number, Size, Map<Number, Page>) {
  end = journal.size - 4
  if end % record_size is not 8 | 16 or journal.le32(end) != crc.crc32c(0, journal[..end]) {
    fail Damaged { what: "the journal doesn't match its checksum" }
  }

  var pages = Map<Number, Page>()
  for index in 0..record_count(journal) {
    record = record_at(journal, index)
    number = number_in(record)
    pages[number] = page.decode(number, record[8..])
  }

  settled_commit = if end % record_size == 16 { number_in(journal[end - 8..]) } else { 0 }
  (number_in(journal), settled_commit, pages)
}

// Makes every change durable. If it fails, the next `open` finds all of them or none.
pub fn Pager.commit(take self) {
  claim never uses files except [
    files.read,
    io.save,
    io.File.resize,
    io.File.write_at,
    io.File.sync,
    io.remove,
  ]

  // All that's saved is this store's journal, and that's saved durably.
  claim before io.save(path, bytes, durable) {
    path == journal_path(@folder)
      and durable
      and last encode_journal returned made
      and bytes == made
  }

  // Only this store's pages are touched, and not until the journal is safe.
  claim before io.File.resize(file, size) {
    file.name == @file.name and io.save returned _ and size == @settled_count * page_size
  }

  claim before io.File.write_at(file, _, _) { file.name == @file.name and io.save returned _ }

  // The journal's records are written in turn, and all of them before the pages are synced.
  claim before io.File.write_at(_, at, bytes) {
    last encode_journal returned made and is_record(made, io.File.write_at.calls.size, at, bytes)
  }

  claim before io.File.sync(file) {
    file.name == @file.name
      and io.File.write_at never failed
      and last encode_journal returned made
      and made.size == 20 + io.File.write_at.calls.size * record_size
  }

  // Nothing that's been written is cut off, and the journal stays until the pages are synced.
  claim before io.File.resize(_, _) { io.File.write_at never called }
  claim before io.remove(path, _) { path == journal_path(@folder) and io.File.sync returned _ }

  // A commit that succeeds has done all that.
  claim if succeeds and not @changed.is_empty() { io.save returned _ and io.File.sync returned _ }

  // A failure says that the change is saved exactly when the journal is. If it says nothing, the
  // journal was never written, or was looked for and wasn't there.
  claim (fails LateFailure { outcome: :saved, .. }) == (fails and io.save returned _)
  claim if fails and not fails LateFailure(_) {
    after io.save(path, bytes, _) failed _ { may_have_saved(path, bytes) returned false }
  }

  if @changed.is_empty() { return }

  @update_ledger()
  header = @header()
  @put(0, :header(Header { ..header, commit: header.commit + 1 }))

  // This takes the place of any journal that `open` found, whose pages are among the changed ones.
  journal = encode_journal(@settled_count, @settled_commit else header.commit, @changed)
  io.save(journal_path(@folder), journal) catch e {
    fail_to_save(journal_path(@folder), journal, e)
  }

  after_saving(() => @write_in_place(journal))
}

fn Pager.write_in_place(self, journal: [u8]) {
  // After a failed sync, blocks that were new to the file can't be trusted even if they're written
  // again. The journal has all such pages, so they're cut off first.
  if @file.size() > @settled_count * page_size { @file.resize(@settled_count * page_size) }
  for index in 0..record_count(journal) {
    invariant io.File.write_at.calls.size == index

    record = record_at(journal, index)
    @file.write_at(number_in(record) * page_size, record[8..])
  }

  @file.sync()

  // If a power cut brings this journal back, it only repeats what the file has.
  io.remove(journal_path(@folder), durable: false)
}

fn out_of_step(number: Number) -> Damaged {
  Damaged { what: "page {number} is older or newer than the rest of the store" }
}

// Reads a page from the file, which has to have the version with this checksum.
fn Pager.load_version(self, number: Number, checksum: u32?) -> Page {
  found = if number < @settled_count {
    @file.read_exact(number * page_size, page_size)
  } else {
    none
  }

  bytes = found else fail Damaged { what: "page {number} is missing" }
  contents = page.decode(number, bytes)
  if checksum is some(sum) and sum != page.stored_checksum(bytes) { fail out_of_step(number) }
  contents
}

fn Pager.load(edit self, number: Number) -> Page fails Damaged | io.Error {
  if number != 0 { return @load_version(number, @committed_checksum(number)) }

  // A header from before the store had a ledger would turn it off. The file has grown since then.
  contents = @load_version(0, none)
  if contents is :header(header) and header.page_count < @settled_count { fail out_of_step(0) }
  contents
}

// Only for reading, since a change to a cached page would never be saved.
fn Pager.page(edit self, number: Number) -> edit Page fails Damaged | io.Error {
  if @changed.position(number) is some(at) { return @changed.value_at(at) }
  if @cached.position(number) is some(at) { return @cached.value_at(at) }
  if @cached.size >= max_cached_pages { @cached.clear() }
  @cached[number] = @load(number)
  @cached[number]
}

fn Pager.page_to_change(edit self, number: Number) -> edit Page fails Damaged | io.Error {
  if not @changed.has(number) {
    @changed[number] = @cached.swap_remove(number) else @load(number)
  }

  @changed[number]
}

fn wrong_kind(number: Number) -> Damaged { Damaged { what: "page {number} is of the wrong kind" } }

pub fn Pager.read_node<T: Owned>(edit self, number: Number, reader: fn(Node) -> T) -> T {
  :node(node) = @page(number) else fail wrong_kind(number)
  reader(node)
}

// Returns a copy. `read_node` doesn't make one.
pub fn Pager.node(edit self, number: Number) -> Node { @read_node(number, node => copy node) }

pub fn Pager.node_to_change(edit self, number: Number) -> edit Node fails Damaged | io.Error {
  if edit @page_to_change(number) is :node(node) { return node }
  fail wrong_kind(number)
}

pub fn Pager.header(edit self) -> Header {
  :header(header) = @page(0) else fail wrong_kind(0)
  header
}

pub fn Pager.next_free(edit self, number: Number) -> Number {
  :free(next) = @page(number) else fail wrong_kind(number)
  next
}

fn Pager.put(edit self, number: Number, take contents: Page) {
  @cached.swap_remove(number)
  @changed[number] = contents
}

// Adds a page at the end of the file, and returns its number.
fn Pager.grow(edit self) -> Number {
  header = @header()
  @put(0, :header(Header { ..header, page_count: header.page_count + 1 }))
  header.page_count
}

// Takes a page off the list of free ones, and returns its number.
fn Pager.reuse(edit self) -> Number? {
  header = @header()
  if header.first_free == 0 { return none }
  @put(0, :header(Header { ..header, first_free: @next_free(header.first_free) }))
  header.first_free
}

// Puts the node in a free page. The file only grows if there's none.
pub fn Pager.allocate(edit self, take node: Node) -> Number {
  number = @reuse() else @grow()
  @put(number, :node(node))
  number
}

// Frees a node's page, and returns the node.
pub fn Pager.release(edit self, number: Number) -> Node {
  node = @node(number)
  header = @header()
  @put(number, :free(header.first_free))
  @put(0, :header(Header { ..header, first_free: number }))
  node
}

// Checks that each page but the header is free, the ledger's or among `used`, and only once.
pub fn Pager.check(edit self, used: [Number]) {
  header = @header()
  var numbers = @ledger_pages() + used, free = header.first_free
  while free != 0 and numbers.size < header.page_count {
    numbers.push(free)
    free = @next_free(free)
  }

  numbers.sort()
  if numbers.size != header.page_count - 1 or any at, number in numbers { number != at + 1 } {
    fail Damaged { what: "a page is lost, or used twice" }
  }
}
