// Tells a request that's only about paying or corresponding from one that changes the policy.
import ./changes
import ./clauses { Clause }
import ./terms { Term, word_in }
import ./vocabulary { Action }

pub fn is_all_of(clause: Clause) -> Bool {
  if copies_in(clause) { return true }

  // What follows "for" or "by" only says why or how, as in "raise an invoice for the van".
  asked =
    up_to(clause.asked, word => word is "for" | "at" | "by" | "with" | "so" | "because" | "which")

  // "The invoice is wrong, please amend it."
  start = asked.find_where(
    term => may_change_policy(term) or changes.names_something(term) or term is :word("phone")
  ) else return names_paperwork(clause.before) and not clause.before.any(is_insured)

  // Something else may be asked for too, as in "add the premium and AB12 CDE".
  items = up_to(asked[start..], word => word == ",").split_where(term => term is :word("and"))
  if items[1..].any(item => item.first_items(2).any(may_change_policy)) { return false }

  // With no "the" or "our", it may be a name and a remark, as in "add Jo Roe - invoice to follow".
  object = up_to(items[0], word => word is "to" | "onto" | "from" | "off" | "on")
  named = if asked[..start].any(is_determiner_or_your) {
    asked[..start + object.size]
  } else {
    object.first_items(2)
  }

  (names_paperwork(named) and not object.any(is_insured))
    or is_paperwork_target(items[0][object.size..], clause.action)
}

// "Add Jo in cc", but not "add Jo to the policy and keep Al in cc".
fn copies_in(clause: Clause) -> Bool {
  if not clause.asked.any(term => term is :word("cc" | "bcc" | "copy")) { return false }
  text = clause.wanted()
  var is_placed = false
  for at, term in text {
    word = word_in(text, at)
    if is_insured(term) or (is_placed and word is "," | "and") { break }
    is_copy = text[at..] is [:word("in"), :word("copy"), ..]
      or (vocabulary.is_preposition(word)
        and text[at + 1..] is [:word("cc" | "bcc"), ..] | [:word("the"), :word("cc" | "bcc"), ..])
    if is_copy { return not changes.topics_in(text).has(:driver) }
    if vocabulary.is_preposition(word) { is_placed = true }
  }

  false
}

// Whether a footer could ask this, as in "delete all copies" or "add us to your safe senders".
pub fn is_about_the_mail(clause: Clause) -> Bool {
  object = up_to(clause.after_verb(), word => word is "," | "and" | "as" | "because" | "if")
  if object.any(is_insured) { return false }
  (clause.action == :remove and word_in(object, 0) is "" | "it" | "this" | "them" | "all" | "any")
    or names_paperwork(object)
    or object.any(term => term is :word("your" | "message" | "copy" | "copies" | "immediately"))
}

// "add it to our direct debit", "remove the van from the invoice"
fn is_paperwork_target(text: [Term], action: Action) -> Bool {
  [:word(preposition), determiner, ..] = text else return false
  target = up_to(
    text[1..],
    word => vocabulary.is_preposition(word) or word is "policy" | "cover" | "insurance" | "fleet",
  )
  (action, preposition) is (:add, "to" | "onto") | (:remove, "from" | "off")
    and is_determiner_or_your(determiner)
    and names_paperwork(target)
}

fn up_to(text: [Term], is_end: fn(Str) -> Bool) -> [Term] {
  text[..text.find_where(term => term is :word(word) and is_end(word)) else text.size]
}

fn names_paperwork(text: [Term]) -> Bool {
  for at in 0..text.size {
    if vocabulary.is_paperwork(word_in(text, at), word_in(text, at + 1)) { return true }
  }

  false
}

fn may_change_policy(term: Term) -> Bool { is_insured(term) or term is :word("address") }

// An address is left out, since it may be an email address.
fn is_insured(term: Term) -> Bool {
  term is :registration(_) | :detail_plate(_) | :postcode(_) | :word("cover")
    or (term is :word(word) and word != "address" and vocabulary.topic_of(word) is not none)
}

// Paperwork may be the broker's own, as in "your mailing list".
fn is_determiner_or_your(term: Term) -> Bool {
  term is :word(word) and (vocabulary.is_determiner(word) or word == "your")
}
