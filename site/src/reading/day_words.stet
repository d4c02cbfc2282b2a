// The words that name a day, or a part of one. The claims have a list of their own, in
// day_promises.stet, so that a slip here can't change both.

pub fn is_day_word(term: Str) -> Bool { term is "yesterday" | "today" | "tomorrow" | "tonight" }

pub fn is_part_of_day(term: Str) -> Bool { is_part_of_this_day(term) or term == "night" }

// As in "this morning". Nobody says "this night" for "tonight".
pub fn is_part_of_this_day(term: Str) -> Bool { term is "morning" | "afternoon" | "evening" }

// These count a day from the hearing, as in "last Friday".
pub fn is_step(term: Str) -> Bool { term is "last" | "this" | "next" }
