// The words and idioms that shape a request, as opposed to those that name an item.

pub type Cue =
  | stop        // Ends a sentence.
  | pause       // Ends a phrase.
  | join        // "milk AND eggs"
  | ask         // "GRAB some milk"
  | also        // "ALSO oat milk"
  | more        // "ANOTHER pound"
  | change      // "ACTUALLY three pounds"
  | redo        // "MAKE THAT limes"
  | swap        // "SWAP the lemons for limes"
  | instead_of  // "limes INSTEAD OF lemons"
  | adjust      // "FEWER onions"
  | cancel      // "SKIP the milk"
  | keep        // "DON'T SKIP the milk"
  | as_is       // "DON'T CHANGE the milk"
  | no          // "NO milk", but also "NO, three"
  | aside       // "onions FOR the soup"
  | fallback    // "IF THEY'RE OUT, get limes"
  | remark      // "the last bananas WERE green"
  | greeting    // "HI Dana"
  | filler      // "PLEASE"
  | literal     // "EXTRA VIRGIN", which only looks like a cue.

// The idioms are spelled as tokens are, with no apostrophes.
fn idioms_of(cue: Cue) -> Str {
  match cue {
    :stop => "."
    :pause => ", | but | then"
    :join => "and | nor | as well as | along with"
    :ask => """
      get | grab | buy | need | needs | want | add | bring | pick up | throw in | id like |
      would like | id love | would love | dont forget | do not forget | remember | forgot | out of |
      ran out of | low on | running low on | have no | dont have | if they have | if you see |
      ill take | ill have | can i have | could i have | can we have | lets do | lets go with |
      make sure | meant to | i have no | we have no | may i have | could we have | do not have
      """
    :also => "also | plus | too | as well"
    :more => "more | extra | additional"
    :change => """
      actually | wait | sorry | oops | whoops | correction | only | total | in total | in all |
      altogether | should be | on second thought | second thought | make the | make my
      """
    :redo => "make that | make it | make those | make them | instead | i mean | meant | rather"
    :swap => """
      swap | switch | change | replace | bump | increase | raise | up the | reduce | decrease |
      lower the | cut the
      """
    :instead_of => "instead of | rather than | in place of | not"
    :adjust => "less | fewer | double | triple | twice | halve | half the | half as | half that"
    :cancel => """
      skip | cancel | scratch | scrap | forget | remove | delete | drop | nix | hold the | off |
      never mind | nevermind | nvm | dont | do not | wont need | no need | no need for | no longer |
      leave out | take out | dont worry about | dont bother with | already have | already got | found
      """
    // Most of these two are found by `read_negated`, or by `mark_keeps`.
    :keep => "uncancel"
    :as_is => "no changes"
    :no => "no | nope | none | zero | 0"
    :aside => """
      for | if | because | since | unless | when | from | at | by | in the | so i | so we | to make |
      preferably | ideally | without | whatever | whichever | not too | as long as | to go with |
      even if | except if
      """
    :fallback => """
      if not | if no | if they dont | if they do not | if they have no | if theyre out |
      if they are out | if its out | if theres no | if there is no | if there are no | if you cant |
      otherwise | or else
      """
    :remark => """
      is | are | was | isnt | arent | wasnt | werent | be | been | has | had | hope | hoping | im |
      youre | theyre | hes | shes | were | loves | loved | likes | liked | making | having |
      coming | leave | call | text | ring | each | make | i have | we have | we still have | drop off |
      drop it off | drop them off | everything | let me know
      """
    :greeting => """
      hi | hey | hello | morning | good morning | good afternoon | good evening | thanks |
      thank you | thx | ty | cheers | dear | bye | thanks a lot | thanks a bunch | thanks a million
      """
    :filler => """
      i | we | you | u | me | us | my | our | the | that | those | them | it | its | this | these |
      thats | of | to | x | on | up | down | can | could | would | will | do | have | take | ill | id |
      please | pls | plz | just | maybe | about | around | roughly | like | any | oh | ok | okay |
      um | hmm | well | yes | yeah | yep | sure | so | much | very | really | think | guess | still |
      now | today | again | there | all | after all | anymore | though | probably | definitely |
      lol | haha | btw | xx | xo | great | perfect | ones | that one | either | or so | this week |
      this time | heres | here is | list | order | one more thing | last thing | a sec | lets |
      no rush | no worries | no problem | dont worry | dont mind | dont know | dont think so |
      is fine | are fine | is good | is enough | is plenty | works | will do | would be great |
      would be nice | would be good | have a good day | have a great day | have a nice day |
      youre the best | how are you | hope youre well | were out of | we are out of | were low on |
      at least | at most | more or less
      """
    :literal => "extra virgin | extra lean | extra sharp | half and half | mac and cheese"
  }
}

const longest_idiom = 4

const cues = index_idioms()

fn index_idioms() -> Map<Text, Cue> {
  var index = Map<Text, Cue>()
  for cue in Cue.all {
    for idiom in idioms_of(cue).split('|') { index[idiom.trim()] = cue }
  }

  index
}

// Returns the longest idiom that the words begin with, and how many words it has.
pub fn read_cue(words: [Text]) -> (Cue, Size)? {
  for size in reverse 1..=min(longest_idiom, words.size) {
    if cues.get(words[..size].join(" ")) is some(cue) { return (cue, size) }
  }

  none
}

// Reads a verb that's denied, as in "don't skip" or "I didn't mean to change".
pub fn read_negated(words: [Text]) -> (Cue, Size)? {
  var at: Size = match words {
    ["no", "need", "to", ..] => 3
    ["do" | "did" | "should", "not", ..] => 2
    ["dont" | "didnt" | "shouldnt" | "never" | "not", ..] => 1
    else => return none
  }

  while words[at..] is ["you", "to" | "dare", ..] | [
    "to" | "want" | "need" | "have" | "mean" | "say" | "ask" | "dare" | "ever" | "actually"
      | "really",
    ..,
  ] {
    at += 1
  }

  (cue, size) = try read_denied_verb(words[at..])
  at += size
  if words.get(at) == "or" and read_denied_verb(words[at + 1..]) is some((other, other_size)) {
    return (if other == :keep { other } else { cue }, at + 1 + other_size)
  }

  (cue, at)
}

fn read_denied_verb(words: [Text]) -> (Cue, Size)? {
  match words {
    ["forget", ..] => (:ask, 1)
    ["take" | "cross", "off", ..] => (:keep, 2)
    ["take" | "cross", ..] if words.first_where(it => it is "off" | "," | "." | "but") == "off" =>
      (:keep, 1)
    ["off" | "found", ..] => none
    else => match try read_cue(words) {
      (:cancel, size) => (:keep, size)
      (:swap, size) => (:as_is, size)
      else => none
    }
  }
}

test "no idiom is listed twice, or is too long to be found" {
  expect cues.size == Cue.all.sum(cue => idioms_of(cue).count("|") + 1)
  expect cues.all((idiom, _) => idiom.count(" ") < longest_idiom)
}
