import test_tabs { BrowserTab, css }

// The words of the visit's tables are 1.08 rem high, on lines of 1.25 times that.
pub const line_height = 21.6

// In one of those tables, each word, subject and year is on one line and inside its cell.
pub fn expect_whole_words(tab: BrowserTab, table: Str) {
  cells = tab.bounding_boxes(css("{table} td"))
  parts = ".word, .caption, .learned, .never, small"
  for word in tab.bounding_boxes(css("{table} :is({parts})")) {
    expect word.height < 1.5 * line_height
    [cell] = cells.filter(it => it.overlaps(word)) else panic("a word runs into another cell")
    expect cell.x <= word.x and word.x + word.width <= cell.x + cell.width + 0.5
  }

  expect not tab.overflows_horizontally(css("html, {table}"))
}
