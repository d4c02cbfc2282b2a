# Minuted

A web page that turns a witness's own words, or a whole transcript, into third-person minutes.

> I wrote to you yesterday, and we will publish soon.
>
> Ms Okafor said that she had written to **[you ▾]** on 30 November 2026, and **[we ▾]** would publish soon.

1. Press **New testimony**, paste it in, and set the speaker and the hearing date.
2. Press **Convert next** (or `N`) for each sentence. Verbs shift back, pronouns and day words are
   resolved, fillers such as "um" are left out where that's safe, and simple questions become
   statements.
3. Answer the amber menus (`D` opens the next). The page asks about "we", "you", "here", "last
   Monday", "they read" and other words that have several readings.
4. **Original** shows what was said, and why each word changed. From there you can reword the
   sentence, quote it instead, or put it back.
5. Copy, download or print the **Fair copy**. Anything unfinished stands in square brackets.

There's no server. The work is kept in the browser, one testimony at a time. If it can't be read,
the page says so and opens on the sample.

It's written in Stet, whose pages are experimental, and has only been tried in Chromium.

    stet run --watch    # serves it at http://127.0.0.1:8080 (needs Node 22.15 or later)
    stet prove          # proves the claims
    stet test           # runs the tests
    stet release        # writes the site to site/dist

## Transcripts

Tick **Transcript**, in **New testimony** or **Edit**, and each turn is minuted as its speaker's. In
new testimony the box ticks itself while there are two different tags, unless you've set it.
Unticked, a tag is only more of the witness's text. Earlier saved work opens unticked.

**Turns.** A tag opens a line. It's "Q" or "A" with a full stop or a colon, or one to four words in
capitals with a colon. It starts a turn and a paragraph, even if the line before broke off, and the
turn lasts until the next tag. A tag inside a closed quotation is only quoted words, and a quotation
that's never closed ends with its turn at the latest. Minutes leave the tag out, but originals and
unconverted sentences show it.

**People.** "A", "THE WITNESS" and the Speaker's name are the witness. "Q" is the person last named
in a tag, other than the witness and "THE CHAIR", or "Counsel" if there's none. The others are
listed under the hearing's details, where their names and pronouns can be changed. A name starts as
"Mr Hale" or "the Chair". Mr, Sir and Lord start as "he"; Ms, Mrs, Miss, Lady and Dame as "she"; and
anyone else as "they". The working draft shows whose each turn is, and **Original** gives a turn to
the witness or to anyone listed.

**Pronouns.** The frame and "I" go by whose turn it is, and only the witness's "we" offers her
organisation. In a "Q" turn, "you" is already answered as the witness. She's named the first time in
each sentence, and then takes her pronoun, which is "she (Ms Okafor)" if the questioner or someone
else in the sentence shares it. In any other turn, or a "Q" that's been given to the witness, "you"
is an open menu. It offers the previous speaker, the other people and then the usual choices, but
never whoever is speaking, or anyone twice.

**Several people.** The page can't know who else a "you" takes in. So where it would be answered as
the witness, a sentence is quoted, with a remark, if it has:

- "of you" straight after a number, or after "both", "either", "neither", "each", "all", "any",
  "some", "none", "many", "most", "several", "which" or "the rest", as in "Did either of you call?";
- "you both", "you all" or "you two" at its start, or straight after a question's auxiliary, as in
  "Did you both see it?". An opening "And", "So" or "Well," isn't counted, and nor is a "n't" or a
  filler.

**Answers.** The witness's first sentence after someone else's turn has "replied" in place of
"said", whether it's reported or quoted. A question is still "asked". An answer is never filled out
from its question, so a bare "No." is quoted. So is a sentence that breaks off with a dash at the end
of a turn, and anyone's that opens its turn with a dash, as "-- and then I left" does. The minus
sign of "-5" isn't one.

**Notes.** Text before the first tag, and a line that's wholly in round brackets, are nobody's
words. They stand unchanged, as paragraphs of their own, and need no converting. A turn carries on
after a note.

**Pasting back.** A fair copy has no tags. Where any paragraph opens as the witness's minutes,
another that opens with a name and "said", "asked", "added" or "replied" waits behind **Minutes**
menus, one for each sentence. So does a bracketed note, and so does the witness's own "She added
that" in such a fair copy.

### Their limits

- Any line that looks like a tag is one. "DANGER: KEEP OUT" starts a turn for someone called Danger,
  and a wrapped line that opens "A. Rao said" starts an answer. Join it to the line before, or put
  it in quotation marks.
- Printed line numbers aren't understood. "12 Q. Did you" has no tag, so remove them first, with any
  page headings. Nor is "Mr Hale:", "MR HALE (to the witness):" or a "Q" with no stop a tag.
- Only the whole of the Speaker's name is the witness, whatever its capitals and stops. If the
  Speaker is "Ms Adaeze Okafor", "MS OKAFOR" is listed as someone else.
- Only "THE CHAIR" is passed over for "Q". After "THE CHAIRMAN:" or "THE USHER:", the questions are
  theirs until counsel is named again, and a heading such as "Questions by MR HALE" names nobody. A
  line with only "MR HALE:" does.
- A note has to be one whole line. The "(Nods)" of "A. (Nods)" is taken for the witness's words, and
  so is a bracketed note that's wrapped. A note in the middle of a sentence cuts it in two.
- A dash that opens a later sentence of a turn, after a note or an empty line, stays in front of the
  frame, as a list's does. So does any opening dash while **Transcript** is unticked.
- Only the listed forms show that "you" is several people. "Did he see you both?", "Did the pair of
  you leave?", "You were both there" and "Then you both left" are minuted as put to the witness
  alone, with no open menu. And the forms go by their words alone, so "Are you all right?" and "Were
  you two hours late?" are quoted. A sentence that's quoted for this reason can't be reported
  instead.
- Two stray quotation marks in different turns can make one quotation, which hides the tags between.
- Pasted back, text from before the first tag is taken for testimony. So are the others' minutes if
  the witness never speaks, or if the Speaker isn't set to her name.

### Choices where the ticket is silent

- A tag may be indented, and may have "Mc", "Mac", stops or a later figure, as in "MR. McDONALD:" and
  "WITNESS 12:". "A.M." and "AT 10:30" aren't tags. "Q." and "Q:" are the same tag.
- A quotation hides a tag or a note only if it's surely closed. The apostrophe of "the boys' coats",
  or the inch mark of `a 6" pipe`, doesn't close one from an earlier turn.
- Each line before the first tag is a note of its own, so with no tags every line is. Notes are
  numbered in the draft, but aren't counted among the sentences to convert.
- A figure straight after a tag, as in "A. 12. I counted them.", is an answer and not a label.
- Someone else shares a pronoun with "you" if the sentence has that pronoun, a title such as "Mrs",
  or the name of someone listed who takes it. An "I" after a "you" who shares its pronoun is named
  too, as in "she (Ms Roe)". Anyone who's picked for "you" is named first, as the witness is. The
  "Your" of "Your Honour" is always asked about.
- After the previous speaker, "you" offers the witness and then the list. Two people with one name
  are offered once, and **Speaking to** follows the name of a listed person whom it names.
- One answer for several "we"s or "you"s goes only to the same person's sentences.
- Giving a turn away changes no later "Q". It lasts while any sentence of the turn is left as it was,
  unless the tag is changed, and the person stays listed even if their own tag goes. An answer that
  the new speaker isn't offered lapses, and so does a frame that was reworded to open with someone
  else's name.
- Ticking or unticking the box keeps the decisions on the witness's sentences, and on no others.
- In anyone else's turn, "She said that…" and "Ms Okafor said that…" are their words, with no menu.
- Pasted back, a name is words with capitals, such as "Counsel to the Inquiry". Another, such as "The
  usher", counts if the page's own "said that" or "asked whether" follows, with no "I", "we" or
  "you". So does a name before a reworded frame such as "explained that". An unfinished fair copy is
  known by its "[Not yet converted", and its paragraphs needn't have empty lines between them.
  Earlier work isn't asked about a sentence that it had settled.

## Someone else with the speaker's pronoun

These rules hold for a statement in any turn, and in plain testimony. They leave out questions, and
speakers who take "they".

**The speaker is named** in brackets if the sentence has a spoken "he" or "she", in any form, that
shares her pronoun. She's also named at each "I", "me", "my" or "mine" after a title that shares it,
so "Mrs Smith cut my wrist" gives "her (Ms Okafor’s) wrist".

**Otherwise the first such pronoun is marked,** as in "she (not Ms Okafor)" and "her (not Ms
Okafor’s) fault". There's no menu, and the clerk can reword it. That rewording outlasts a change of
name or pronouns, unless it has a "(not …)" of its own. The pronoun is also marked if the speaker is
only named after a later title or "you", since "She gave Mrs Smith my keys" would otherwise get the
minute of "I gave Mrs Smith my keys".

**After a "you" that's the witness,** her pronoun is marked in the same way if the speaker's is the
other one. So Mr Hale's "You lost her keys" gives "Ms Okafor had lost her (not Ms Okafor’s) keys".

*Their limits.* "Counsel" takes "they" until that's changed, so Counsel's "You lost her keys" and
"You lost your keys" get the same minute. Only the titles listed under **People** count, so "My
sister cut my wrist" gives a plain "her wrist", which is then always the speaker's. Whether "her" is
an owner goes by lists of words, so "He saw her work" gets "(not Ms Okafor)" and "He called her
names" gets "(not Ms Okafor’s)". A pronoun with a capital that's beside a name, as in "Dr He", is
taken for a part of it.

## A short "'s" or "'d"

**An "'s" that's a verb** is a menu, with "had" and "was", before any past participle but "been",
"got" or "had", as in "He's owed an apology". So are "he's no" and "she's no", apart from "no
longer". Elsewhere it's "is".

**A "'d" before a noun** is "had", and is shifted as that is, so "I'd no idea" gives "had had no
idea". The noun may have a word such as "a", "the", "no", "my", "some" or "good" before it.

**An owner's "'s" stays.** After a noun, it's read as a verb only before "a", "an", "the", "my",
"our", "your", "not", "never", "going", "been" or "got". Before all but the last two, it still stays
if two of these hold: its clause has had a verb, other than one such as "think"; its noun follows a
preposition; and a time follows it, as in "I went to my mother's the day before". It also stays
after an opening "at", as in "At my mother's the door was locked", and in "It was my mother's not
mine".

*Their limits.* "She's nothing to hide" is taken for "is". A noun with nothing before it is known by
a plural, an ending such as "-tion" or a short list, so "I'd work to do" gets "would". And "Smith's
owed an apology" is taken for an owner, so it's quoted, or left as spoken if the sentence has
another verb.

## A year such as '98

An apostrophe and two figures are a year, whichever way the mark faces, and are minuted as "1998"
would be. The mark opens a quotation instead if a later one in the paragraph closes it:

- A mark that can't be an apostrophe does, unless it's in a later sentence and the figures follow a
  word such as "in", "since" or "May".
- One that can, as in "residents'", does so in the same sentence, unless the figures follow such a
  word. Nor does it if its own noun comes next, and the figures stand alone, with a stop or a word
  such as "was" or "and" after them.
- After a word such as "said", any mark in the sentence closes it. Figures that don't stand alone
  open a quotation there even if it's never closed, and so does "'20 of" anywhere but after a word
  such as "in".

*Its limit.* "It was '98 residents' week" is taken to hold a quotation, and "I filled in '20 were
yours'" to hold a year.

**Saved work** that has such a year is divided into sentences and turns afresh when it's opened, and
each answer and rewording stays with its word. The apostrophe is now a part of the number, so a
rewording of the mark itself goes.

## Clauses with nothing to announce them

These rules hold in any turn, and in plain testimony.

**A question's subject.** A question is quoted if its subject runs straight on into a clause that
opens with "I", "you", "he", "she", "we" or "they", as in "Was the door you used locked?", "What was
the first thing you did?", "Which door you used was locked?" and "Who was it you saw?". Where the
clause comes later, as in "Was that the last time you saw him?", it's reported. But it's quoted if
the subject's end is unclear, as in "Was the door open the night you left?", or if the clause has a
word to spare that could be what's asked. So "Did the Trust claim you needed help?" is quoted, as
"Did the phone call you made help?" has to be.

*Its limit.* A clause that opens with a noun isn't noticed, so "Was the door the nurse used locked?"
is put in the wrong order, with no menu. And where the words also make a whole question with the
clause at its end, that's how they're read. "Was the nurse on the ward you visited in the room?" is
taken to ask whether she was on the ward.

**"You" as a subject.** A "you" is the subject of the verb that follows it, past any word such as
"never" or "probably", when it comes straight after:

- a noun, or a word such as "anything", as in "the statement you made";
- an adjective, as in "Is it right you joined?";
- a verb that could take "that" there, as in "Do you accept you missed it?".

It's then "she" and not "her". Its verb shifts as it would after "he", whether or not the menu for
"you" has been answered, and agrees with whoever "you" is. An object stays an object, as in "behind
you", "keep you informed", "saw you leave" and "offered you help". Where it could be either, as in
"he saw you pushed", the next word is a menu, and its answer settles "she" or "her" too. So is a
present tense that the page doesn't know, as in "the patients you triage".

*Its limit.* This goes by lists of words, and some sentences can't be settled from their words. The
"you" of "The man who believed you resigned" is taken for the one who resigned, with no menu, and
that of "He noticed you put it there" for an object. Anywhere else, "she" or "her" goes by whether
a verb is found next. So "After he left you locked it" gets "her", and "The letter he sent you was
late" gets "she".

## Where a question's subject begins and ends

These rules hold in any turn, and in plain testimony.

**A longer opening phrase.** Where "I", "you", "he", "she", "we" or "they" follows the auxiliary,
"Which of the notes did you keep?" is reported as "Which notes did you keep?" is. So is a lone "it"
or "that" after "is" or "was", as in "What day of the week was it?". Where a noun follows and may be
the subject, the question is quoted, as "Which of the doors did the porter lock?" is. So is one
whose opening phrase has a clause or an aside in it, as in "Which of the nurses who came did you
see?". Nothing moves where the phrase is its own subject, as in "Which of the nurses did the
audit?".

*Its limit.* A noun is taken for the subject only if a verb or a spare preposition may follow it, or
if the phrase asks for a time, a side or a kind. So "Which of the wards was the fire?" and "Which of
the doors was the fire nearest?" stay in the order that they were asked in, with no menu. And a
phrase that is its own subject is quoted where the words could be read the other way, as in "Which
of the nurses did the head count?", "Who at the Trust had the lock changed?" and "Which of the
nurses is the person named in it?".

**"That" as the whole subject.** After "is", "are", "was" or "were", a "this", "that", "these" or
"those" is the whole subject if the next word is "the", "a" or "an", a possessive such as "your" or
"Smith's", or a pronoun such as "you" or "someone". So "Is that your signature on page 4?" gives
"whether that was Ms Okafor’s signature on page 4".

*Its limit.* "That" stays with an owner that has no capital, so "Is that nurse's signature on page
4?" asks where the signature is. A few, such as "counsel's" and "yesterday's", count as names. It
also stays with a weekday or a body that something is then asked of, as in "Was that Friday's
meeting cancelled?", and with "one", unless that's "one of". As in a statement, a later clause that
opens with a noun may keep its tense, as "left" does in "Was that the reason the nurse left?".

**"That" before any other word.** The question is quoted if what's left after the subject could be
a noun, or if the subject would end with an adjective. So "Was that normal practice?" and "Was that
normal for you?" are quoted, and "Was that door locked at night?" and "Was that normal?" aren't.
Nor is a question that opens with "who", "what", "which" or "whose", as in "What was that normal
practice?".

*Its limit.* Adjectives are known by lists and endings, so "Was that policy standard?" and "Was that
door heavy?" are quoted too. And a lone noun before a preposition is always taken for the subject's.
That's right for "Was that policy in place?", but "Was that policy at the time?" is put in the wrong
order, with no menu.

## Fillers

These rules hold in any turn, and in plain testimony.

**The fillers** are "um", "er", "erm", "uh" and "you know", where they're set off by a comma or the
sentence's start before them, and a comma or its full stop after. So is an "I mean" that has only
other fillers or a "Well," before it. "Sort of" and "kind of" are hedges, and always stay.
**Original** lists each filler that went. A sentence that's quoted, or left as minutes, has every
word, so "Yes, you know." is quoted whole, as "Yes." is.

*Their limit.* A "?", a "!", a "..." or no stop at all doesn't set a filler off. "ER", and an "Um" or
the like with a capital in mid-sentence, may be names and aren't fillers. A capital after an opening
filler makes a name, as it does after "Well,", so "Um, The door" keeps its "The".

**At either end,** a filler goes with its comma. So does one after an opening such as "Well," or
"So,". But these stay, and are minuted as any other words are:

- One that ends a sentence after "said" or "says", or after a lone clause such as "What he did",
  since it may be what was said or known. So does the "er, you know" of "someone, er, you know".
- An opening "You know," that may be meant: before "don't you" or "do you", or with a later comma or
  a hesitation before "what", "why", "how", "whether" or a clause with "that".
- Those of a sentence that has nothing else, or only "Well,".

**In mid-sentence, a filler goes only in these safe forms,** where "|" is its place. Both commas go:

- between "a", "an", "the", "my", "our", "your", "its" or "their" and its noun or adjective, between
  "the" and a number or a name, and between a title and its name: "the | office", "Mr | Smith";
- between a pronoun that's the subject and its verb: "I | checked it", "Did you | check it?";
- between "have", "do" or a word such as "could", with any "not", and its verb: "did not | check";
- after "be" or "have", before one of those words for "a" or "the", a number, a listed adjective or
  a day word, unless a new clause starts there: "was | a busy night", "had | 4 residents";
- between "at", "for", "from", "into", "of", "to" or "with" and such an "a" or "the";
- inside "last | Friday", "this | morning" and "yesterday | morning";
- between "and", "but" or "because" and "I", "we", "he", "she" or "they".

One comma stays:

- after an opening "Yes" or "No", before a subject pronoun or such an "a" or "the": "No | I didn't";
- where one of those small words is repeated: "I | I left";
- between an opening clause with "when", "while", "if", "before", "after" or "once" and a subject
  pronoun, if there's no other comma: "When I arrived | he had gone";
- in a list of three single words with "the" that ends its clause: "the keys | the log and the rota".

**Everywhere else it stays,** with its commas, as in "5 mg, er, 10 mg" and "No, um, first aid". The
other words are shifted as they would be without it, and it raises no menu. The exception is a
filler straight after a negative, between two numbers, names or days, or between "before", "since"
or "once" and a clause. That may be read as any other words are, so a "you know" there is a menu.

*Their limits.* A correction that has a safe form still loses its filler, so "the nurse, er, the
doctor and the porter" reads as three people. A "you know" that's meant can still be lost at either
end, as in "He is a friend, you know". And the forms go by lists of words, so a filler may stay in
one, as it does in "I had, um, the lock changed".

**A question** has the words that it would have without its fillers, apart from any that stay, or
else it's quoted with a remark. So is any sentence where one would stay inside a day, as in "the day
before, er, yesterday". **Report it instead** overrules that, and the words may then need rewording.

**Saved work** keeps the answers and rewordings for its other words, even where the page now words
them differently. A rewording of a filler that goes, goes with it, and so does one of a part of a day
that now has one date, such as the "last" of "last, um, Friday". A filler that an earlier version
left out comes back if it isn't safe, unless the clerk had reworded its comma or taken out the word
before it. A sentence that they had reworded isn't quoted for its filler.

## The rules that it keeps

Each rule is in bold, followed by how much of it is proved. The proofs share three limits:

- **They start from the words that the page has found.** Cutting the pasted text into turns, notes,
  labels, sentences and words is only tested, and so is losing nothing on the way.
- **They cover what the page recognises.** Telling that something is a negative, a number, a hedge, a
  quotation, a filler or minutes is only tested. It goes mostly by lists of words.
- **They don't say that a minute means what was said.** The grammar, the order of the words and the
  punctuation are only tested. REVIEWS.md has cases that came out wrong.

They also assume that the page finishes its work without an error. Whatever isn't called proved here
is only tested, including the browser's storage, undo, the buttons and all that the page draws.

**Each sentence is the words of the person whose turn it is.** It's proved that the clerk's choice
of speaker comes before the tag, and that a "Q" otherwise goes to the last person named, other than
the witness and the Chair. It's also proved that giving a turn away changes nothing else in the saved
work, and that a note reaches the fair copy unchanged. Telling which person a tag or the clerk's
choice stands for is only tested. So are the names and pronouns that are then written, and what each
menu offers.

**Negatives, numbers and hedges survive.** These are proved, whoever speaks and however the clerk
rewords:

- Each of these words is written unchanged, once for each time that it was spoken. It stands as a
  whole word, so the "no" of "know" and the "4" of "40" don't count.
- A hedge that's a verb, such as "think" or "may", stays, but may change its form, as to "thought".
  Which forms it may take is only tested.
- A sentence that's quoted, or left as minutes, is kept word for word, apart from the brackets of an
  open menu.
- A paragraph's label, such as "1.2", is written unchanged, ahead of the minute.
- The text to copy or download is the heading and then every sentence, in order.

It's only tested that "n't" is spelled out as "not", that a negative still denies the same thing,
that "£4 million" or "<5" stays together, and that an ordinary sentence is reported and not just
quoted. The page adds a "not" of its own in "she (not Ms Okafor)". Nothing limits what a clerk adds,
such as a "not" of their own, and they can reword a word such as "unsafe" or "metres", with no
warning.

**A nested quotation is untouched.** It's proved that a quotation is written whole and unchanged.
Finding where it begins and ends is only tested, and so is noticing someone else's words that have no
quotation marks.

**"Yesterday" is counted from the hearing date.** It's proved that a "yesterday", "today", "tonight"
or "tomorrow" in a reported sentence reaches the minute as the right date, written as "2 March 2027".
That holds for any hearing date from the year 2 to 9997, and after the date is changed. Only the
clerk's rewording of that very date can take its place. The proof covers these words in lower case,
with or without "'s", and with a capital as the very first word of a statement. It leaves out any
sentence that has "day" as well as "before" or "after". A quoted sentence isn't dated.

For the nearest Monday or other weekday, "the day before yesterday" and "the day after tomorrow", the
count is proved, but it's only tested that it reaches the minute. All other day phrases are only
tested, such as "last night", "this morning", "ago" and "next year". So are the words round a date,
such as the "after" for "a week tomorrow".

**A sentence is never shifted back twice.** Minutes are worked out afresh from the spoken words, and
are never stored. It's proved that converting a sentence again changes nothing, and that no
conversion, answer, rewording or change to the hearing's details alters the spoken words. For text
that's pasted back in, it's proved that a sentence which may be minutes isn't shifted unless it's
marked as testimony. That it's marked only by the clerk's own answer, or as earlier saved work had
it, is only tested. So is the rule that "had written" and "would" go no further back.

**A question is put in the order of a statement, or quoted, and "you" is minuted as "he" would be.**
These are only tested, on generated sentences, and have the limits given in the sections above.

**What's put to several people isn't minuted as put to the witness alone.** It's proved that a
sentence which is recognised as put to several people is never reported, whatever the clerk has
chosen. Recognising it in a "Q" turn is only tested.

**Leaving out a filler never changes the evidence.** Only a part of this is proved: that the step
keeps every word, in order, apart from commas and "um", "er", "erm", "uh", "you", "know", "I" and
"mean". The proofs of negatives, numbers, hedges and dates hold with or without fillers. What happens
to commas and to those eight words is only tested, though a comma or a lost "you know" can change
what a sentence says. So it's only tested that a filler stays outside the safe forms, that a question
has the words that it would have without, and that **Original** lists the fillers that went.

**A statement about someone else never gets the minute of one about the speaker.** This is only
tested, on generated pairs, and leaves out questions and speakers who take "they". So are short
forms, and a year such as '98.

**Saved work reopens as it was.** It's proved that, once work from this version of the page has been
read, opening it changes nothing. For work from an earlier version, it's proved only that the hearing
and the testimony stay the same, and so do its sentences, unless one has a year such as '98 and
they're divided afresh. Its answers and rewordings are only tested. Writing the work and reading it
back are only tested too. A later version whose rules read a sentence differently may reword it, or
ask about it again.

## What it can't do

The grammar is rules of thumb over word lists, for British English, and it will sometimes miss a
verb or shift a word that isn't one. So read each sentence, and reword what's wrong. Unless
**Transcript** is ticked, all of the text is taken to be one witness's. Each change works out the
whole testimony again, which took about 60 ms for 275 converted sentences and 200 ms for 1,100. A
transcript takes somewhat longer, and one of 6,000 sentences took about 0.8 s.

A hedge that isn't listed can still be reworded, and so can a hedging verb with a capital in
mid-sentence, which is taken for a name. A sentence of minutes that's pasted in by itself, with no
"said" and no speaker's name, can't be told from testimony, and nor can anyone else's minutes unless
the witness's are beside them.

A reload ends Undo, so testimony that's been replaced can't then be brought back. A browser that's
killed may lose its last minute of saves.

These are known to come out wrong with no menu, and need rewording or quoting:

- Someone else's words with no quotation marks are shifted as the witness's own if there's no comma
  or colon ("He said I will go"), if the verb is another ("He shouted, I will go"), if more than a
  plain listener comes before the comma ("He told me yesterday, I will go"), or if they open with a
  joining word ("He said, but I will go").
- "I told Smith Yesterday" is taken to hold a name, and an opening "Today programme" isn't.
- "Was the meeting last Friday difficult?" and "Who had the pump checked?" are put in the wrong
  order. So are "Which doors were staff using?" and "Which nurse did Smith bleep?", where a noun
  follows a short opening phrase. A question inside a statement isn't reordered.
- "Wont" and "cant" are read as negatives unless the words round them show a noun, as in "my wont"
  or "as is his wont". So "such cant" and "true to his wont" gain a "not".
- An amount that opens a line before a capital, as in "1.2 NTU was safe", is taken for a label. A
  label with no capital after it, as in "(a) the pump failed", isn't, and nor is "12", "[12]" or
  "B.".

## Choices where the brief is silent

- "Yesterday", "today", "tomorrow", "tonight" and phrases such as "this morning" are dated whatever
  word comes before them, unless they're in a name. A name is told by a capital in mid-sentence and
  the words beside it, as in "the Today programme" or "USA Today". A day word that's hyphened to
  the word before it, as in "not-today", isn't recognised.
- A weekday is left as spoken if its own date follows it, as in "Friday 14 June" or "Friday the
  26th", and so is a month, as in "last June 14". Any other number after it, as in "Last Friday, 20
  staff left", makes no difference.
- A day phrase that begins with "last" or "next", straight after "this", "that", "one" or "the
  same", may be a day near the hearing or a day in the witness's story. So "that last night" is a
  menu, as are "her next week", "said no last night" and "at Smith's last week". It offers the date
  or dates and the words as spoken, and is undecided until it's answered. "His last night", "the
  last Friday in June" and "that Friday" are left.
- "Ago" is counted from a day word that comes straight after it, so "a week ago yesterday" is a week
  before yesterday's date. Otherwise it's counted from the hearing. But after moments, seconds,
  minutes, hours or a "while", however many, it's "earlier", since that may be within the hearing.
  The last unit decides, so "two days and an hour ago" has "earlier" too.
- A span before a day, as in "a week tomorrow", "a fortnight last Friday" or "a week ago on Friday",
  is a menu. The clerk says whether it's counted back from that day, on from it, or neither.
- A sentence with "week" or "fortnight" straight after a day word or a weekday, as in "tomorrow
  week", is quoted.
- A sentence is quoted where "said", "says" or "told", with or without a listener, has a comma or a
  colon next, and then neither a quotation nor a joining word such as "but", "because" or "which".
  "If" or "when" joins unless two clauses follow it. An aside such as "As I said," or "That said,"
  doesn't count. This also catches "The pump, he said, was old" and "I told the truth, I swear", so
  a remark says why, and **Report it instead** overrules it, with any rewording that it had. One
  that could be minutes, such as "She said: I will go", is asked about first.
- A sentence is quoted whole where two marks could end a quotation and none surely does, as in "He
  said 'yes' and I saw the boys' coats". A mark isn't sure if it could belong to its word, as one
  after an "s", an "n" or a figure could. Sentences between the two marks are quoted as one.
- An order, a fragment, a tag question or a question with an unclear subject is quoted, not
  reworded.
- A question is quoted if a negative was spoken before its subject, and the subject begins with a
  count, or has an "or" or a word of quantity: "any", "either", "every", "each", "some", "many",
  "one", "a single" or a compound such as "anyone" or "something". "Didn't anyone check?" asks
  whether nobody did, and "whether anyone had not checked" wouldn't. In a question that takes a yes
  or a no, the same goes for "a" and "an", as in "Didn't a nurse come?".
- A question is quoted if reordering it would cut a day phrase, an amount or a name, as in "Was the
  meeting this morning?", "Was that last Friday difficult?" or "Was the cost £4 million?". So is one
  with no question mark, and one whose "'d" or "'s" may be "did" or "does".
- "Who did the safety check?" is quoted, since its last noun could be its verb. That goes by a list
  of such words, so "Who did the team call?" is quoted too. After a name, a pronoun or a word such
  as "nurse", it's taken for the verb.
- After a question's "did" or "do" and a pronoun, a word that the page doesn't know is taken for a
  regular verb. So "Did you unlock it?" gives "had unlocked", but "Did you undo it?" gives "undoed".
- An opening "IT", "US" or "WHO" is a name, unless the whole sentence is in capitals.
- The frame is always "said", "added", "asked" or "replied", since "admitted" or "claimed" would be
  a finding.
- A later "we" or "you" follows the answer for the one before it in the sentence, until it's
  changed.
- Where a spoken pronoun is the speaker's too, the speaker is named, as in "her (Ms Okafor)". That
  goes for questions and for "they" as well.
- A sentence that opens with the speaker's name, however it's punctuated, and a verb such as "said",
  "asked" or "told" is left as minutes. For "She said that", the clerk is asked.
- Any other sentence that could be minutes waits behind a **Minutes** menu. That's "She said it
  was", "Okafor said", or "The witness said", even after an opening such as "In reply,". It's also
  one that names the speaker anywhere, and whatever follows known minutes in the same paragraph.
  Once the menu is answered it goes, and **Put it back** asks again.
- A sentence that says "I", "we" or "you", in any of their forms, is testimony. But it gets the
  **Minutes** menu if it opens as "Ms Okafor said that" does, or as "She said that" does among
  minutes. One in a quotation or a name, such as "Your Honour", doesn't count, and nor does a filler
  that the rules read across.
- Work from before there was a **Minutes** menu isn't given one for a sentence that it had shifted.
- A hedging verb is locked wherever it stands, so "appeared in court" and "the suspect" are too. The
  clerk can only pick another of its forms. A bound such as "at least" or "up to 40" is a hedge.
- Quotation marks round the whole testimony are taken off. A quotation that's never closed runs to
  the end of its paragraph, and a note in square brackets is treated as a quotation.
- An opening "Well," or "Now," is left out.
- A label such as "1.2", "1.2.", "(a)", "(ii)", "b)" or "3(a)", before a capital, stays ahead of the
  frame, even where the sentence is quoted, and can't be reworded. "12.", "1.2." and "A:" need no
  capital. A label that opens a line starts a paragraph, unless the line before leads into a figure,
  as "I came at" does. In mid-line, a bare "1.2" is an amount. Earlier work keeps its old division
  into sentences until it's edited.
- Once anything in a dialog has changed, only its buttons close it, even if the change is taken
  back.
- When testimony is edited, a sentence that's said twice is told from its twin by its neighbours.
  An edit can't be saved once another tab has changed the testimony.
- The past tense of a supposition, as in "if I knew, I would say", isn't shifted.
- The clerk's own wording for a word lapses if the page's wording for it changes, so that a date
  can't go stale. It holds again only if the page's wording is changed back. A saved rewording that
  took out a hedge has no effect. In work that was saved while the page left a day phrase as spoken,
  or dated it without asking, the clerk's wording for it holds until the hearing date changes. It
  gives way at once if it would leave a "yesterday" in the minute, or if it's part of "a week ago
  yesterday".

## The code

| In site/src | |
|-|-|
| `reading/` | Cuts text into turns, sentences and words, and recognises the protected ones. |
| `english/` | Verb forms, and finding the verbs and subjects of a sentence. |
| `reporting/` | Each rule proposes changes in a draft, and `pieces.stet` carries them out. Start at `report.stet`. |
| `reporting/promises.stet`, `day_promises.stet`, `filler_promises.stet` | What the claims on `report` and `lines_of` mean. |
| `minutes/` | The saved record, whose each turn is, and the lines and fair copy that follow. |
| `desk.stet`, `app.stet`, `ui/` | The page's state and views. |

The page uses Stet's look, icons, menus, dialogs, tabs, toasts, tooltips, shortcuts, file button and
undo. It leaves out extra/diff_view, which would show that words differ but not why, and couldn't
hold the menus. It leaves out extra/panes, since an original opens under its own sentence, and
combobox, since a doubt has only a few readings and a hearing only a few people.
