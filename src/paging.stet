// Lists are sent a page at a time. A page's `next` is the `from` of the page after it.
pub type PageSize = Int where 1 <= it <= 200

pub const usual_page_size: PageSize = 50
