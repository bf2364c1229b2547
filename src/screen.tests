// Draws one page without the game around it, and reads a screen's text back.
import extra/term_ui as ui
import extra/tui { Frame }
import ./auction { Auction }
import ./pages
import ./recap
import ./week { Week }

// What the smallest screen leaves between its header and its footer.
const page_size = (80, 22)

pub type Page = briefing(Week) | sales(Auction) | reasons(Auction, Size) | shop(Week) | last(Week)

pub fn draw_page(page: Page) -> Frame {
  var session = ui.Session.new(page_size)
  session.render((edit provider) => with ui.View = edit provider {
    match page {
      :briefing(week) => pages.briefing(week)
      :sales(auction) => recap.show_lots(auction, 0)
      :reasons(auction, lot) => recap.show_reasons(auction, lot)
      :shop(week) => pages.shop_page(week)
      :last(week) => pages.result(week)
    }
  })
}

// The rows of the panel on the left that aren't blank, with single spaces.
pub fn left_rows(screen: Str) -> List<Text> {
  rows = screen.lines().filter_map(row => (try row.split_text("│").get(1)).words().list().join(" "))
  rows.filter(row => not row.is_empty())
}

// The same in one line, for text that wraps.
pub fn left_panel(screen: Str) -> Text { left_rows(screen).join(" ") }
