// What became of an item from one of the feeds.
pub type Outcome =
  | taken
  | repeated      // it has been read before
  | unmatched     // there's no such open application, or the agency has no review of it
  | unreadable    // it's a response, a `refer` or an answer, and only its heading can be read
  | outdated      // the plans' revision isn't above the last one's
  | unsolicited   // the agency responded to something that hadn't been referred to it
  | unconfirmed   // it's a decision, and a receipt has yet to show if the agency had those plans
  | early_answer  // it was taken, and shows that an answer is dated before its question
  | no_agency     // it's a `refer`, to an agency that the config lacks
  | no_parts      // it's a `refer`, and the plans have none of its agency's parts
  | nothing_new   // it's a `refer`, and its agency has already been referred all that it would send
