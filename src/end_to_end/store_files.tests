// Reads and tampers with the files of the store "db", behind the program's back.
import server/scenarios { CommandResult, read_file_bytes, write_file }
import ../page

// The pages that `init` makes: the header, the root of each fixed table, and the ledger's first
// sheet. Stores depend on these numbers, so they're written out here and not taken from the code.
pub table FirstPage | number: Int {
  header            | 0
  objects           | 1
  names             | 2
  links             | 3
  backlinks         | 4
  marks             | 5
  work              | 6
  state             | 7
  contents          | 8
  ledger            | 9
}

pub fn table_roots() -> List<FirstPage> {
  FirstPage.all.filter(first => first is not :header | :ledger)
}

pub fn pages_file() -> List<u8> {
  read_file_bytes("db/pages") else panic("init makes the file")
}

fn stored_page(number: Int) -> page.Page {
  page.decode(number, pages_file()[number * page.page_size..][..page.page_size])
}

pub fn stored_header() -> page.Header {
  :header(header) = stored_page(FirstPage.header.number) else panic("the header comes first")
  header
}

pub fn stored_root(table: FirstPage) -> page.Node {
  :node(node) = stored_page(table.number) else panic("a table's root is a node")
  node
}

// Replaces a table's root, and leaves the ledger as it was.
pub fn write_root(table: FirstPage, node: page.Node) {
  var file = pages_file()
  encoded = page.encode(table.number, :node(node))
  file[table.number * page.page_size..][..page.page_size].copy_from(encoded)
  write_file("db/pages", file)
}

// Replaces one page of the store with the one in `source`.
pub fn put_back(number: Int, source: [u8]) {
  var file = pages_file()
  (from, to) = (number * page.page_size, (number + 1) * page.page_size)
  file[from..to].copy_from(source[from..to])
  write_file("db/pages", file)
}

pub fn damage_report(what: Str) -> CommandResult {
  CommandResult { exit_code: 3, stderr: "designgc: the store is damaged: {what}\n" }
}

pub fn stale_report(number: Int) -> CommandResult {
  damage_report("page {number} is older or newer than the rest of the store")
}

pub const stray_journal = "the journal is older or newer than the pages"
