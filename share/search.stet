// A search is compared with every claim, so its length is limited. The page and the server both
// ask.
pub const max_search = 200

pub fn search_refusal(search: Str) -> Text? {
  claim (result is none) == (search.char_count() <= max_search)

  if search.char_count() > max_search {
    "A search can have up to {max_search} characters."
  } else {
    none
  }
}
