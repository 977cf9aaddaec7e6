// The English words that requests are read by. All are in lower case.
import ./words { word_at }

pub type Action = add | remove | change | raise | lower | replace

// The verb as it's used to ask, as in "please add".
pub table action_of(word: Str) -> Action? {
  "add" or "include" or "insure"               => :add
  "remove" or "delete"                         => :remove
  "change" or "update" or "amend" or "correct" => :change
  "raise" or "increase"                        => :raise
  "lower" or "reduce" or "decrease"            => :lower
  "replace" or "swap"                          => :replace
  else                                         => none
}

// The verb as it's used in "we need it added".
pub table action_done(word: Str) -> Action? {
  "added" or "included"                 => :add
  "removed" or "deleted"                => :remove
  "changed" or "updated" or "amended" or "corrected" => :change
  "raised" or "increased"               => :raise
  "lowered" or "reduced" or "decreased" => :lower
  "replaced" or "swapped"               => :replace
  else                                  => none
}

pub fn action_in_any_form(word: Str) -> Action? { action_of(word) else action_done(word) }

// "add" or "added"
pub fn is_verb(word: Str) -> Bool { action_in_any_form(word) is not none }

// "change" or "changed"
pub fn is_changing_verb(word: Str) -> Bool {
  action_in_any_form(word) is some(action) and sets_value(action)
}

// These only have an action with a later word, as in "take Jo off" and "put it on cover".
pub fn opens_phrasal_verb(word: Str) -> Bool { word is "take" | "put" }

// Whether the action gives something a new value.
pub fn sets_value(action: Action) -> Bool { action is not (:add | :remove) }

// These verbs may ask for a change or withdraw one, but it takes a person to say what they mean.
pub fn is_other_change(word: Str) -> Bool {
  word is "cancel" | "ignore" | "disregard" | "withdraw" | "extend" | "transfer" | "switch" | "put"
    | "move"
}

// A sentence with one of these is worth a look, even if it asks for nothing.
pub fn hints_at_change(word: Str) -> Bool {
  word is "adding" | "removing" | "changing" | "raising" | "increasing" | "reducing" | "cancelled"
    | "instead" | "sold" | "bought" | "moved" | "moving"
}

// A sentence with one of these may ask for something, though it has no verb that's known.
pub fn speaks_of_cover(word: Str) -> Bool {
  word is "driver" | "drivers" | "driving" | "covered" | "insured" | "limit" | "excess"
}

// Whether the sentence may take back a request. A "don´t" with the wrong mark is two words.
pub fn may_withdraw(text: [Text]) -> Bool {
  for at, word in text {
    next = word_at(text, at + 1)
    if word is "not" | "cannot" | "dont" | "hold" | "scrap" | "postpone" | "wrong"
        or (word == "no" and next == "longer")
        or (word.ends_with("n") and next == "t") {
      return true
    }
  }

  false
}

// What a change is to.
pub type Topic = vehicle | driver | address | limit | excess | cover

pub table topic_of(word: Str) -> Topic? {
  "vehicle" or "vehicles" or "van" or "vans" or "car" or "cars" => :vehicle
  "lorry" or "truck" or "motorbike" or "motorcycle" => :vehicle
  "driver" or "drivers" or "drive" or "drives" => :driver
  "address"                                    => :address
  "limit" or "limits"                          => :limit
  "excess" or "deductible"                     => :excess
  else                                         => none
}

pub table kind_of_vehicle(word: Str) -> Str? {
  "van" or "vans"             => "van"
  "car" or "cars"             => "car"
  "lorry" or "truck"          => "lorry"
  "motorbike" or "motorcycle" => "motorbike"
  else                        => none
}

// These are also used of documents and diaries, as in "please include the invoice".
pub fn is_everyday_verb(word: Str) -> Bool {
  word is "include" | "included" | "update" | "updated" | "delete" | "deleted" | "correct" | "take"
}

// Whether the word, or it and the next, are about paying or corresponding. README.md lists them.
pub fn is_paperwork(word: Str, next: Str) -> Bool {
  word.trim_suffix("s") is "invoice" | "premium" | "payment" | "instalment" | "debit" | "billing"
      | "refund" | "receipt" | "email" | "e-mail" | "mailing" | "newsletter" | "whitelist"
      | "safelist"
    or word == "contacts"
    or (word, next) is ("bank" | "card", "details" | "account")
      | ("the" | "our" | "my", "bill")
      | ("standing", "order")
      | ("credit", "note" | "card")
      | ("safe" | "distribution" | "contact", "list")
      | ("address", "book")
      | ("phone", "number")
}

// These speak of getting in touch, and not of the change itself.
pub fn is_about_contact(word: Str) -> Bool {
  word is "confirm" | "know" | "advise" | "tell" | "send" | "email" | "reply" | "call" | "ring"
    | "phone" | "invoice" | "discussed" | "agreed" | "said" | "speaking" | "talking"
    | "conversation"
}

// A remark within a sentence may begin with one of these.
pub fn opens_remark(word: Str) -> Bool {
  word is "," | "and" | "but" | "so" | "because" | "since" | "if" | "although" | "though" | "while"
    | "which" | "who" | "that" | "when" | "once" | "after" | "before" | "per" | "following"
    | "further" | "regarding" | "re" | "quote" | "quoted" | "quotation" | "mot" | "due" | "sold"
    | "ready"
}

// These can stand between the things that a request names, and say nothing of their own.
pub fn links_things(word: Str) -> Bool { links.has(word) or is_part_of_day(word) }

const link_words = """
  , a an the this that these both our my and also as to on onto off of for from in at with
  new named additional following reg registration number policy cover insurance £ $ €
  please kindly could can would i we you if possible ideally preferably urgent urgently hi hello dear
  onwards through thru til up including inclusive
  """

const links: Set<Text> = Set.of(link_words.words().map(word => "{word}"))

// These can stand between two policies that a request is for.
pub fn links_policies(word: Str) -> Bool {
  word is "," | "and" | "also" | "to" | "on" | "from" | "off" | "for" | "the" | "our" | "policy"
    | "no" | "number" | "motor" | "fleet" | "home" | "household" | "liability" | "business"
}

pub fn is_greeting(word: Str) -> Bool { word is "hi" | "hello" | "dear" | "good" | "morning" }

// The name of a street, a building or a firm may end with one of these.
pub fn ends_place_name(word: Str) -> Bool {
  word is "street" | "st" | "road" | "rd" | "lane" | "avenue" | "ave" | "drive" | "close" | "way"
    | "court" | "crescent" | "terrace" | "gardens" | "grove" | "place" | "row" | "house" | "cottage"
    | "side" | "walk" | "farm" | "bar" | "cafe" | "café" | "inn" | "hotel" | "ltd" | "limited"
    | "plc" | "llp"
}

pub fn is_part_of_day(word: Str) -> Bool { word is "morning" | "afternoon" | "evening" | "night" }

pub fn is_determiner(word: Str) -> Bool { word is "a" | "an" | "the" | "this" | "our" | "my" }

pub fn is_preposition(word: Str) -> Bool {
  word is "to" | "on" | "onto" | "for" | "from" | "off" | "in" | "as" | "who"
}

// After one of these, "to" leads to neither a value nor an end, as in "further to Monday's call".
pub fn makes_idiom_of_to(word: Str) -> Bool { word is "further" | "due" | "owing" | "forward" }

// Between two vehicles, one of these means that they aren't a plain list.
pub fn sets_apart(word: Str) -> Bool {
  word is "not" | "instead" | "place" | "than" | "but" | "or" | "for" | "replace" | "replaces"
    | "replacing" | "replacement" | "keep" | "leave" | "take" | "drop" | "sold" | "bought" | "as"
    | "because" | "old"
}

// What comes after one of these is what a request isn't for.
pub fn leaves_out(word: Str) -> Bool { word is "except" | "excluding" | "apart" | "retain" }

// `makes.is_description` knows orange and brown too, but a list of vehicles doesn't.
pub fn is_common_colour(word: Str) -> Bool {
  word is "white" | "black" | "grey" | "silver" | "red" | "blue" | "green" | "yellow"
}

// A list of vehicles may have these, besides the makes and models.
pub fn describes_vehicle(word: Str) -> Bool {
  is_common_colour(word)
    or word is "colour" | "make" | "model" | "year" | "value" | "valued" | "worth" | "plate"
      | "social" | "domestic" | "pleasure" | "commuting" | "business" | "use" | "third" | "party"
      | "fire" | "theft" | "comprehensive" | "plus" | "well" | "along" | "together" | "now"
      | "again" | "be"
}

// These stand for a person, and don't say who.
pub fn is_person(word: Str) -> Bool {
  word is "him" | "her" | "me" | "he" | "she" | "son" | "daughter" | "wife" | "husband" | "partner"
    | "mother" | "father" | "brother" | "sister" | "friend" | "employee" | "colleague"
    | "apprentice" | "person" | "people" | "someone" | "somebody"
}

// A lone letter after one of these is a name or an initial, as in "Flat A".
pub fn takes_letter(word: Str) -> Bool {
  word is "flat" | "apartment" | "unit" | "block" | "suite" | "plot" | "building" | "class"
    | "category" | "group" | "plan" | "option" | "section" | "dr"
}

// These small words are also people's names.
pub fn is_also_a_name(word: Str) -> Bool {
  word is "an" | "my" | "do" | "to" | "so" | "on" | "in" | "go" | "me" | "can" | "will" | "per"
    | "soon" | "chase"
}

// At the start of a sentence about a driver, these are likelier to be a first name than not.
pub fn opens_as_a_name(word: Str) -> Bool { word is "an" | "my" | "do" | "van" | "soon" | "chase" }

// These small words keep their meaning with a capital, as in "Named Driver Jo" and "For Acme Ltd".
pub fn is_never_a_name(word: Str) -> Bool {
  word is "policy" | "number" | "ref" | "insurance" | "cover" | "change" | "new" | "named"
    | "additional" | "date" | "effective" | "backdated" | "please" | "kindly" | "thanks" | "hi"
    | "hello" | "dear" | "from" | "for" | "with" | "of" | "as" | "and" | "our" | "your" | "this"
    | "if" | "when" | "once"
}

pub table in_full(word: Str) -> Str {
  "st"  => "street"
  "rd"  => "road"
  "ave" => "avenue"
  "ltd" => "limited"
  else  => word
}

// Words that are no part of what's asked for, so a repeat may have different ones.
pub fn is_filler(word: Str) -> Bool { filler.has(word) }

const filler_words = """
  , a an the this that these it its there here our my your their his her him them we i you us me
  and also then too so as to on onto off over of for from in into at with under per re regarding about
  is are am be been was has have had do does get can could would will should must able
  please kindly like need needs want wants wish request requested ask writing arrange if
  possible grateful thanks thank hi hello dear sorry just again still now soon urgently
  chase chasing reminder discussed agreed phone call further earlier previous message
  go ahead below above following follows attached details records accordingly
  confirm let know when once done bought sold moved moving
  policy policies number ref reference insurance cover schedule
  change new named additional reg registration plate date effective effect backdated take £ $ €
  """

const filler: Set<Text> = Set.of(filler_words.words().map(word => "{word}"))

// "If you have received this in error, please delete it" asks for nothing.
pub fn is_small_print(text: [Text]) -> Bool {
  text.any(word => word is "recipient" | "addressee" | "sender" | "senders" | "unsubscribe")
    or (text.has("received") and text.has("error"))
}

// A date beside one of these is for every request near it, as in "make these changes on 1 March".
pub fn speaks_of_all(word: Str) -> Bool { word is "changes" | "action" }

// In a sentence that asks for nothing, these tie a starting date to what's asked for elsewhere.
pub fn ties_date_to_change(word: Str) -> Bool {
  word is "effective" | "effect" | "wef" | "start" | "starts" | "starting" | "commence"
    | "commencing" | "backdated" | "cover" | "change" | "apply" | "this" | "both"
}
