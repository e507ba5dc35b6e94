// A proof's lists can be of any size, but a program's can't. So a definition that gives a list to
// ordinary code, and a lemma that relies on one, has to say that the list is no longer than this.
// It's Stet's own limit, and so rules out nothing that a caller could pass.
pub const max_list_size = 1 << 48
