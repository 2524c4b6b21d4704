// What several data tables share.
import extra/data_table { Query }

// Puts every row on one page, for a table that's printed or decided on as a whole, where a row on a
// later page would go unseen. `is_paged: false` wouldn't do, since that draws only the rows in
// view. Even an empty table needs a page size.
pub fn on_one_page(row_count: Int) -> Query { Query { page_size: max(1, row_count) } }
