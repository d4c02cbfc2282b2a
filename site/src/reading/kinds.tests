// The proofs cover a word only once it's been recognised. So the lists are written out again here,
// and these tests fail if a word is dropped from one.
import ../reporting/helpers { minuted, overwritten }

const every_negative = """
  not no never none nobody no-one nothing nowhere neither nor without hardly scarcely barely seldom
  rarely
  """

const every_hedge = """
  probably possibly perhaps maybe apparently presumably allegedly reportedly supposedly seemingly
  arguably conceivably roughly approximately nearly almost likely unlikely unsure uncertain
  somewhat fairly partly largely mostly mainly generally usually normally typically sometimes
  occasionally might could possible probable potentially evidently ostensibly hopefully apparent
  doubtful unclear virtually practically relatively thereabouts circa
  """

const every_number = """
  zero nought one two three four five six seven eight nine ten eleven twelve thirteen fourteen
  fifteen sixteen seventeen eighteen nineteen twenty thirty forty fifty sixty seventy eighty ninety
  hundred thousand million billion dozen hundreds thousands millions dozens half quarter twice
  first second third fourth fifth sixth seventh eighth ninth tenth eleventh twelfth thirteenth
  fourteenth fifteenth sixteenth seventeenth eighteenth nineteenth twentieth thirtieth several few
  """

const every_hedging_verb = """
  may think thinks thought thinking believe believes believed believing suppose supposes supposed
  supposing guess guesses guessed guessing reckon reckons reckoned reckoning suspect suspects
  suspected suspecting assume assumes assumed assuming presume presumes presumed presuming imagine
  imagines imagined imagining expect expects expected expecting understand understands understood
  doubt doubts doubted doubting estimate estimates estimated estimating recall recalls recalled
  recollect recollects recollected remember remembers remembered allege alleges alleged alleging
  seem seems seemed seeming appear appears appeared appearing tend tends tended tending
  """

test "no form of a hedging verb can be reworded away" {
  word = each(every_hedging_verb.words().list())
  expect not overwritten("I saw the {word}.", "").is_empty()
}

test "the 'scarcely' of 'I scarcely slept' can't be reworded" {
  expect overwritten("I scarcely slept.", "") == "scarcely"
}

test "no negative, hedge or number can be reworded away" {
  word = each("{every_negative} {every_hedge} {every_number}".words().list())
  expect overwritten("I saw {word} go.", "") == word
}

test "no hedge of several words can be reworded away" {
  hedge = each(
    "kind of",
    "pretty much",
    "a bit",
    "or so",
    "at most",
    "more or less",
    "not sure",
    "fairly certain",
    "quite confident",
    "reasonably positive",
    "almost sure",
    "not entirely sure",
    "about 40",
    "around 40",
    "some 40",
    "over 40",
    "under 40",
    "more than 40",
    "less than 40",
    "fewer than 40",
    "up to 40",
    "give or take 40",
  )

  expect overwritten("It was {hedge}.", "") == hedge
}

test "'wasnae' is a negative" {
  expect minuted("I wasnae there.") == "Ms Okafor said that she had not been there."
}

test "each Scots negative is minuted as its English is, and its 'not' can't be reworded" {
  (scots, english) = each(
    ("dinnae go", "do not go"),
    ("doesnae go", "does not go"),
    ("didnae go", "did not go"),
    ("isnae there", "is not there"),
    ("wasnae there", "was not there"),
    ("werenae there", "were not there"),
    ("hasnae gone", "has not gone"),
    ("havenae gone", "have not gone"),
    ("hadnae gone", "had not gone"),
    ("couldnae go", "could not go"),
    ("wouldnae go", "would not go"),
    ("shouldnae go", "should not go"),
    ("cannae go", "can not go"),
    ("willnae go", "will not go"),
  )

  expect minuted("They {scots}.") == minuted("They {english}.")
  expect overwritten("They {scots}.", "").ends_with("not")
}
