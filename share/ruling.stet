// A lead's ruling, which gives one model a value for a setting that its quirks disagree about.
import ./quirk { QuirkId }

pub type Reason = Text
  where not it.is_blank() and it.char_count() <= 500, "Give a reason of up to 500 characters."

// The value that one quirk asks for a setting. That's all that a ruling depends on, so this leaves
// out the quirk's title and revision, which sheet.stet's `ShownDemand` has.
pub data Demand { quirk_id: QuirkId, value: Text }

pub fn differ(demands: [Demand]) -> Bool { demands.any(demand => demand.value != demands[0].value) }

// Enough of a ruling to tell whether it has changed. Those that were made at once share a number.
pub data RulingRef { number: Int, is_lapsed: Bool }

pub data ShownRuling { reference: RulingRef, value: Text, reason: Text, author: Text, at: Moment }

pub fn ShownRuling.stands(self) -> Bool { not @reference.is_lapsed }
