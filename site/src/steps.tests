// The steps and readings that several files of page tests share.
import test_tabs { BrowserTab, css, open_blank_tab, wait }

// The text is larger on a touch screen, which has to be added before the page loads.
pub fn open_touch_screen(address: Str, width: Int? = none) -> BrowserTab {
  tab = open_blank_tab()
  tab.add_touch_screen()
  if width is some(pixels) { tab.resize(pixels, 800) }
  tab.visit(address)
  tab
}

// The table waits for the typing to stop.
pub fn find_customer(tab: BrowserTab, name: Str) {
  tab.type("Find a customer", name)
  wait(1s)
}

pub fn open_receipts(tab: BrowserTab, name: Str) {
  find_customer(tab, name)
  tab.click(css("#customers tbody button", text: name))
}

// The fees, the markup, the total cost and what was lost. Open receipts have their own summary.
pub fn summary_of(tab: BrowserTab, within: Str = "main") -> List<Text> {
  tab.texts(css("{within} .summary .figure"))
}

// What the trial would mean for the bank.
pub fn headline_of(tab: BrowserTab) -> Text { tab.texts(css("#trial .headline")).join("") }

// The rows that a panel's table shows now.
pub fn rows_in(tab: BrowserTab, panel: Str) -> List<Text> { tab.texts(css("{panel} tbody tr")) }

pub fn turn_to(tab: BrowserTab, panel: Str, page: Int) {
  tab.click(css("{panel} [aria-label='Page {page}']"))
}

// The rows of a table that lists all 250 customers, read a hundred at a time.
pub fn all_rows_in(tab: BrowserTab, panel: Str) -> List<Text> {
  tab.type(css("{panel} label select:has([value='100'])"), "100")
  var shown = List<Text>()
  for page in 1..=3 {
    turn_to(tab, panel, page)
    shown += rows_in(tab, panel)
  }

  shown
}

// The styles of the fee and the markup, in the one bar that's inside this element.
pub fn bar_in(tab: BrowserTab, element: Str) -> List<Text> {
  ["fee", "markup"].map(part => tab.attribute(css("{element} .bar .{part}"), "style") else "")
}
