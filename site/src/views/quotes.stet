// A customer's own words, as the walk, the bags and the bills show them.
import ../rules/held_back { Held }
import ../rules/line { Mention }

pub view Quotes(history: [Mention]) {
  <span class="muted quotes">
    for at, mention in history key at {
      if mention.change is :add(_) { " + " } else if at > 0 { " → " }
      <q>{mention.words()}</q>
    }
  </span>
}

pub view HeldWords(held: Held) {
  match held {
    :item(entry) => <Quotes history={entry.history()}/>
    :words(quote) => <q class="muted">{quote.words}</q>
  }
}
