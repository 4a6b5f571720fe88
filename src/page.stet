// What's known about one page, and when to visit it next.
import server/store
import ./calendar { Day }

pub type Page { pub readonly due: Int }
pub Page is store.Row

pub fn Page.new(today: Day) -> Page { Page { due: today } }
