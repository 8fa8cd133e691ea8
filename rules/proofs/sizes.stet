// The most items that Stet lets a list have in running code. A list in a proof has no limit, so a
// lemma that hands one to the code, or takes its positions as Sizes, has to require this.
pub const max_list_size = 1 << 48
