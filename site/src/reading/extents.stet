// Works out how much of its item a cancellation or a swap is about.
import ../rules/matching { has_preference }
import ../rules/names { Name }
import ../rules/request { Extent }
import ./phrases { before_aside }
import ./terms { Term, has_content, has_cue }

// `all` are the words about what's to go, and `name` is the item that they name.
pub fn extent_of(all: [Term], name: Name?) -> Extent {
  terms = before_aside(all)
  if is_limit(all[terms.size..]) or has_cue(terms, :adjust) or speaks_of_extra(terms) {
    return :part
  }

  if terms.first_where(it => it.is_amount())?.kind is some(:amount(amount, _)) {
    return if amount.is_definite() { :amount(amount) } else { :part }
  }

  if name is some(named) {
    return if has_preference(named) { :kind(named) } else { :whole }
  }

  // "Make that 0" can only be about the item, but "no wait scratch that" needn't be.
  if has_cue(terms, :no) and not has_cue(terms, :cancel) { return :whole }
  if terms.any(it => it.text is "them" | "those" | "these") { :last_amount } else { :last_words }
}

// "When they're hard" leaves the rest to be bought, but "for the party" is only a reason.
fn is_limit(aside: [Term]) -> Bool {
  match aside.first()?.text {
    some("when" | "as long as" | "without") => true
    some("at" | "in the") => has_content(aside)
    else => false
  }
}

// "No extra apples" spares those that were ordered first, but "no more apples" doesn't.
fn speaks_of_extra(terms: [Term]) -> Bool {
  at = terms.find_where(it => it.is_cue(:more)) else return false
  if terms[at].text != "more" { return true }
  terms[at..].any(it => it.is_word()) and terms[..at].last()?.text != "no"
}
