// What's being typed in each of the three text fields, until it's set or dropped.
import ./typing { Edit, Typing }

pub type TextField = range | voltage | name

// A field's entry can't be set, and `reason` says why in a sentence.
pub data Refused { reason: Text }

type Draft { typing: Typing = Typing(), problem: Text? = none }

var drafts = Map<TextField, Draft>()

// It's none if the field is untouched, or all that was typed has been undone.
pub fn typed_in(field: TextField) -> Text? { (try @drafts.get(field)).typing.draft }

// Why the field's entry was refused, until it's next edited.
pub fn problem_in(field: TextField) -> Text? { (try @drafts.get(field)).problem }

pub fn apply(field: TextField, change: Edit) {
  edit draft = @drafts.get_or_insert(field, Draft {})
  draft.typing.apply(change)
  draft.problem = none
}

pub fn mark_refused(field: TextField, reason: Str) {
  @drafts.get_or_insert(field, Draft {}).problem = reason
}

pub fn drop(field: TextField) { @drafts.swap_remove(field) }
