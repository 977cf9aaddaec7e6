// The English words that requests are read by. All are in lower case.

pub type Action = add | remove | change | raise | lower | replace

// The verb as it's used to ask, as in "please add".
pub table action_of(word: Str) -> Action? {
  "add" or "include" or "insure"               => :add
  "remove" or "delete"                         => :remove
  "change" or "update" or "amend" or "correct" => :change
  "raise" or "increase"                        => :raise
  "lower" or "reduce" or "decrease"            => :lower
  "replace" or "swap"                          => :replace
  else                                         => none
}

// The verb as it's used in "we need it added".
pub table action_done(word: Str) -> Action? {
  "added" or "included"                 => :add
  "removed" or "deleted"                => :remove
  "changed" or "updated" or "amended" or "corrected" => :change
  "raised" or "increased"               => :raise
  "lowered" or "reduced" or "decreased" => :lower
  "replaced" or "swapped"               => :replace
  else                                  => none
}

// A sentence with one of these may ask for a change or withdraw one, in a way that can't be read.
pub fn hints_at_change(word: Str) -> Bool {
  action_of(word) is not none
    or action_done(word) is not none
    or word is "adding" | "removing" | "changing" | "raising" | "increasing" | "reducing" | "cancel"
      | "cancelled" | "ignore" | "disregard" | "withdraw" | "instead" | "extend" | "transfer"
      | "switch" | "put" | "off" | "sold" | "bought" | "move" | "moved" | "moving"
}

// What a change is to.
pub type Topic = vehicle | driver | address | limit | excess | cover

pub table topic_of(word: Str) -> Topic? {
  "vehicle" or "vehicles" or "van" or "vans" or "car" or "cars" => :vehicle
  "lorry" or "truck" or "motorbike" or "motorcycle" => :vehicle
  "driver" or "drivers" or "drive" or "drives" => :driver
  "address"                                    => :address
  "limit" or "limits"                          => :limit
  "excess" or "deductible"                     => :excess
  else                                         => none
}

// Words that are no part of what's asked for, so a repeat may have different ones.
pub fn is_filler(word: Str) -> Bool { filler.has(word) }

const filler: Set<Text> = Set.of(
  """
    , a an the this that these those it its them there here our my your their his her we i you us me
    and also then too so as to on onto of for from in into at with under per re regarding about
    is are be been was has have had do does get can could would will should must
    please kindly like need needs want wants wish request requested ask asked asking arrange if
    possible grateful thanks thank hi hello dear just again still now soon urgently chasing reminder
    go ahead below above following follows attached details records accordingly
    policy policies no number ref reference insurance cover schedule
    new named additional another reg registration plate date effective effect take £ $ €
    """.words()
    .map(word => "{word}")
)

// "If you have received this in error, please delete it" asks for nothing.
pub fn is_small_print(word: Str) -> Bool {
  word is "recipient" | "addressee" | "sender" | "senders" | "confidential" | "unsubscribe"
    | "error"
}
