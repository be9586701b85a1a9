// Reads and tampers with the files of the store "db", behind the program's back.
import server/scenarios { CommandResult, read_file_bytes, write_file }
import ../page

pub fn pages_file() -> List<u8> {
  read_file_bytes("db/pages") else panic("init makes the file")
}

pub fn stored_page(number: Int) -> page.Page {
  page.decode(number, pages_file()[number * page.page_size..][..page.page_size])
}

// Replaces one page of the store, and leaves the ledger as it was.
pub fn write_page(number: Int, contents: page.Page) {
  var file = pages_file()
  file[number * page.page_size..][..page.page_size].copy_from(page.encode(number, contents))
  write_file("db/pages", file)
}

// Replaces one page of the store with the one in `source`.
pub fn put_back(number: Int, source: [u8]) {
  var file = pages_file()
  (from, to) = (number * page.page_size, (number + 1) * page.page_size)
  file[from..to].copy_from(source[from..to])
  write_file("db/pages", file)
}

pub fn damage_report(what: Str) -> CommandResult {
  CommandResult { exit_code: 3, stderr: "designgc: the store is damaged: {what}\n" }
}

pub fn stale_report(number: Int) -> CommandResult {
  damage_report("page {number} is older or newer than the rest of the store")
}

pub const stray_journal = "the journal is older or newer than the pages"
