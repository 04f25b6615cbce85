// A search is compared with every claim, so its length is limited.
pub const max_search = 200
