# Minuted

Minuted is a web page for the clerk of an inquiry. It turns a witness's own words, or a whole
transcript, into third-person minutes. It shifts the verbs back, replaces pronouns and day words,
and puts simple questions into the order of statements. Where a word has several readings, it asks
you.

It goes by rules of thumb for British English, so read each minute before you pass it. Some of the
[known wrong answers](#known-wrong-answers) change what was said.

## Minute a testimony

You need the Stet toolchain and Node 22.15 or later. Run `stet run --watch` in this folder, and open
http://127.0.0.1:8080. The page opens on a made-up hearing. It has only been tried in Chromium.

1. Press **New testimony**, and paste in this sentence:

   > I wrote to you yesterday, and we will publish soon.

2. Set **Speaker** to "Ms Okafor", **Pronouns** to "she / her" and **Hearing date** to 3 March 2027.
   Set **Speaking for** to "the Trust" and **Speaking to** to "the Chair". Then press **Start**.
3. Press **Convert next**, or the `N` key. The minute has an amber menu at each doubtful word:

   > Ms Okafor said that she had written to **[you ▾]** on 2 March 2027, and **[we ▾]** would
   > publish soon.

4. Choose "the Chair" for "you" and "the Trust" for "we". The `D` key opens the next menu.
5. Open the **Fair copy**, which you can copy, download or print. Anything unfinished would stand in
   square brackets.

   > Ms Okafor said that she had written to the Chair on 2 March 2027, and the Trust would publish
   > soon.

In the working draft, **Original** shows what was said and why each word changed. From there you can
reword the sentence, quote it instead, or put it back as it was spoken.

There's no server. Your browser keeps the work, one testimony at a time.

## What is proved, and what is only tested

A rule that's proved holds for every input, and one that's tested holds for the inputs that were
tried. Whatever isn't called proved here is only tested, including the browser's storage, undo, the
buttons and all that the page draws. The proofs assume that the page finishes its work without an
error, and they share three limits:

- They start from the words that the page has found. Cutting the pasted text into turns, notes,
  labels, sentences and words is only tested, and so is losing nothing on the way.
- They cover what the page recognises. Telling that something is a negative, a number, a hedge, a
  quotation, a filler, minutes or a "you" for several people is only tested.
- They don't say that a minute means what was said. Its grammar, the order of its words and its
  punctuation are only tested.

**Negatives, numbers and hedges survive.** It's proved that each is written unchanged, as a whole
word, once for each time that it was spoken, however you reword. A hedge that's a verb, such as
"think", is proved to stay, but which forms it may take is only tested. It's also only tested that
"n't" becomes "not", that a negative still denies the same thing, and that "£4 million" or "<5"
stays together. Nothing limits what you add, such as a "not" of your own, and the page adds one in
"she (not Ms Okafor)". You can reword a word such as "unsafe" or "metres" with no warning.

**What isn't converted is kept word for word.** That's proved for a nested quotation, a note, a
label such as "1.2", and a sentence that's quoted or left as minutes, apart from the brackets of an
open menu. It's also proved that the text to copy or download is the heading and then every
sentence, in order. Finding a quotation's ends is only tested. So are noticing someone else's words
that have no marks, and reporting an ordinary sentence when it could have been quoted.

**"Yesterday" is counted from the hearing date.** It's proved that a "yesterday", "today", "tonight"
or "tomorrow" in a reported sentence reaches the minute as the right date. That holds for any
hearing from the year 2 to 9997, and after its date is changed. Only your rewording of that very
date can take its place. The proof covers these words in lower case, with or without "'s", and with
a capital as the very first word of a statement. It leaves out any sentence that has "day" as well
as "before" or "after". For the nearest weekday, "the day before yesterday" and "the day after
tomorrow", the count is proved, but it's only tested that it reaches the minute. All other day
phrases, and the words round a date, are only tested.

**A sentence is never shifted back twice.** Minutes are worked out afresh from the spoken words.
It's proved that converting a sentence again changes nothing, and that no conversion, answer,
rewording or change to the hearing's details alters the spoken words. It's also proved that a pasted
sentence which the page sees may be minutes isn't shifted unless it's marked as testimony. That only
your answer, or earlier saved work, can mark it so is only tested. So is the rule that "had written"
and "would" go no further back.

**Each sentence belongs to the person whose turn it is.** It's proved that your choice of speaker
comes before the tag, and that a "Q" otherwise goes to the last person named, other than the witness
and the Chair. It's proved that giving a turn away changes nothing else in the saved work. Telling
which person a tag or your choice stands for is only tested. So are the names and pronouns that are
then written, and what each menu offers.

**What's put to several people isn't minuted as put to the witness alone.** It's proved that a
sentence which is recognised as such is never reported, whatever you choose.

**Leaving out a filler shouldn't change the evidence.** Only a part of this is proved: that the step
keeps every word, in order, apart from commas and "um", "er", "erm", "uh", "you", "know", "I" and
"mean". The proofs above hold with or without fillers. What happens to commas and to those eight
words is only tested, though it can change what a sentence says.

**Saved work reopens as it was.** It's proved that opening work from this version of the page
changes nothing, once it has been read. For earlier work, it's proved only that the hearing and the
testimony stay the same, and so do the sentences, unless one has a year such as '98. That its
answers and rewordings are kept is only tested, and so are writing the work and reading it back.

Three more rules are only tested, on generated sentences. A statement about someone else never gets
the minute of one about the speaker, unless the speaker takes "they". A question is put in the order
of a statement, or else quoted. And "you" is minuted as "he" would be. The last two have [known
wrong answers](#known-wrong-answers).

## The rules

These hold in plain testimony and in any turn of a transcript, unless they say otherwise. The [known
wrong answers](#known-wrong-answers) give the cases where they fall short.

### Sentences and frames

- The frame is always "said", "added", "asked" or "replied", since "admitted" or "claimed" would be
  a finding. An opening "And", "But", "So" or "Yet" stays ahead of it, and an opening "Well,",
  "Okay," or "Now," is left out.
- A label such as "1.2", "1.2.", "(a)", "(ii)", "b)" or "3(a)", before a capital, stays ahead of the
  frame and can't be reworded. "12.", "1.2." and "A:" need no capital. A label that opens a line
  starts a paragraph, unless the line before leads into a figure, as "I came at" does. In mid-line,
  a bare "1.2" is an amount.
- An opening "IT", "US" or "WHO" is a name, unless the whole sentence is in capitals.
- A hedging verb is locked wherever it stands, so "appeared in court" and "the suspect" are too. You
  can only pick another of its forms. A bound such as "at least" or "up to 40" is a hedge, and so
  are "sort of" and "kind of".

### Sentences that are quoted

A sentence that can't safely be reworded is quoted as it was spoken, with its fillers and no dates.
A remark gives the first of these grounds that holds. **Report it instead** overrules the last two,
and brings back any answers and rewordings that the sentence had.

1. It breaks off with a dash at the end of a turn.
2. It opens a turn with a dash, as "-- and then I left" does. The minus sign of "-5" isn't one.
3. Two marks could end a quotation in it and none surely does, as in "He said 'yes' and I saw the
   boys' coats". A mark after an "s", an "n" or a figure isn't sure. Sentences between the two marks
   are quoted as one.
4. It has "week" or "fortnight" straight after a day word or a weekday, as in "tomorrow week".
5. In a "Q" turn, its "you" is several people. That's "of you" straight after a number, "both",
   "either", "neither", "each", "all", "any", "some", "none", "many", "most", "several", "which" or
   "the rest". It's also "you both", "you all" or "you two" at the start or straight after a
   question's auxiliary, not counting an opening "And", "So" or "Well,", a "n't" or a filler.
6. The page sees that it's an order, a fragment such as "No.", or a [question](#questions) that
   isn't simple. An answer is never filled out from its question.
7. It has "said", "says" or "told", with or without a listener, then a comma or a colon, and then
   neither a quotation nor a joining word such as "but", "because" or "which". "If" or "when" joins
   unless two clauses follow it. An aside such as "As I said," doesn't count, but "The pump, he
   said, was old" and "I told the truth, I swear" do.
8. It's a question whose other words would differ without its fillers, or a filler would stay inside
   a day, as in "the day before, er, yesterday".

### Quotations and years

Quotation marks round the whole testimony are taken off. A quotation that's never closed runs to the
end of its paragraph or its turn, and a note in square brackets is treated as a quotation.

An apostrophe and two figures, as in '98, are a year, whichever way the mark faces, and are minuted
as "1998" would be. The mark opens a quotation instead if a later one in the paragraph closes it:

- A mark that can't be an apostrophe does, unless it's in a later sentence and the figures follow a
  word such as "in", "since" or "May".
- One that can, as in "residents'", does so in the same sentence, unless the figures follow such a
  word. Nor does it if its own noun comes next and the figures stand alone, with a stop or a word
  such as "was" or "and" after them.
- After a word such as "said", any mark in the sentence closes it. Figures that don't stand alone
  open a quotation there even if it's never closed, and so does "'20 of" anywhere but after a word
  such as "in".

### Verbs

- The present becomes the past, and the past becomes the past perfect. A verb with two readings, as
  in "they read", is a menu. The past tense of a supposition, as in "if I knew, I would say", is
  left.
- An "'s" that's a verb is a menu, with "had" and "was", before any past participle but "been",
  "got" or "had". So are "he's no" and "she's no", apart from "no longer". Elsewhere it's "is".
- A "'d" before a noun is "had", so "I'd no idea" gives "had had no idea". The noun may have a word
  such as "a", "no", "my", "some" or "good" before it.
- After a noun, an "'s" is read as a verb only before "a", "an", "the", "my", "our", "your", "not",
  "never", "going", "been" or "got". Before all but the last two, it's still an owner's if two of
  these hold: its clause has had a verb, other than one such as "think"; its noun follows a
  preposition; and a time follows it, as in "I went to my mother's the day before". It's also an
  owner's in "At my mother's the door was locked" and "It was my mother's not mine".
- After a question's "did" or "do" and a pronoun, an unknown word is taken for a regular verb, so
  "Did you unlock it?" gives "had unlocked".

### Pronouns

**"We" and "you"** are menus, as "here" and "now" are. A later "we" or "you" follows the answer for
the one before it in the sentence, until it's changed. One answer for several sentences goes only to
the same person's, and only the witness's "we" offers her organisation.

**In a "Q" turn,** "you" is already answered as the witness, apart from the "Your" of "Your Honour".
In any other turn, or a "Q" that's been given to the witness, it's open. It offers the previous
speaker, the witness, the other people and then the usual choices, but never whoever is speaking, or
one name twice. **Speaking to** follows the name of a listed person whom it names.

**The person meant by "you"** is named the first time in each sentence, and then takes their
pronoun. That's "she (Ms Okafor)" if the speaker shares it, or if the sentence has that pronoun, a
title that takes it, or the name of someone listed who does.

**The speaker is named** in brackets, as in "her (Ms Okafor)", if the sentence has her pronoun in
any form, or after a "you" who shares it. In a statement she's also named after a title that shares
it, so "Mrs Smith cut my wrist" gives "her (Ms Okafor’s) wrist". The titles are Mr, Sir and Lord for
"he", and Ms, Mrs, Miss, Lady and Dame for "she". "My sister cut my wrist" gives a plain "her
wrist", which is then always the speaker's.

**Someone else is marked** in a statement, unless the speaker takes "they". The first spoken pronoun
that the speaker shares becomes "she (not Ms Okafor)" or "her (not Ms Okafor’s) fault". That's done
if the speaker isn't named, or is only named after a later title or "you", as in "She gave Mrs Smith
my keys". After a "you" that's the witness, her pronoun is marked too if the speaker's is the other
one, as in Mr Hale's "You lost her keys". A pronoun with a capital that's beside a name, as in "Dr
He", is a part of that name.

**"You" is a subject** if a verb follows it, past any word such as "never", and it comes straight
after a noun or a word such as "anything" ("the statement you made"), an adjective ("Is it right you
joined?") or a verb that could take "that" ("Do you accept you missed it?"). It's then "she" and not
"her". Its verb shifts whether or not the menu has been answered, and agrees with whoever "you" is.
An object stays an object, as in "behind you", "keep you informed", "saw you leave" and "offered you
help". Where it could be either, as in "he saw you pushed", the next word is a menu that settles
both. So is an unknown present tense, as in "the patients you triage". Anywhere else, "she" or "her"
goes by whether a verb comes next.

### Days

- "Yesterday", "today", "tomorrow", "tonight" and phrases such as "this morning" are dated whatever
  word comes before them, unless they're in a name. A name is told by a capital in mid-sentence and
  the words beside it, as in "the Today programme" or "USA Today".
- A weekday is left as spoken if its own date follows it, as in "Friday 14 June" or "Friday the
  26th", and so is a month, as in "last June 14". Any other number, as in "Last Friday, 20 staff
  left", makes no difference. A day that could be either of two, as "last Monday" can, is a menu.
- A phrase with "last" or "next", straight after "this", "that", "one" or "the same", may be a day
  in the witness's story. So "that last night" is a menu, which also offers the words as spoken, and
  so are "her next week", "said no last night" and "at Smith's last week". "His last night", "the
  last Friday in June" and "that Friday" are left.
- "Ago" is counted from a day word straight after it, as in "a week ago yesterday", and otherwise
  from the hearing. But after moments, seconds, minutes, hours or a "while", it's "earlier", since
  that may be within the hearing. The last unit decides, so "two days and an hour ago" has "earlier"
  too.
- A span before a day, as in "a week tomorrow" or "a week ago on Friday", is a menu. You say whether
  it's counted back from that day, on from it, or neither.

### Questions

A simple question is put in the order of a statement. Nothing moves where its opening phrase is its
own subject, as in "Which of the nurses did the audit?". After such a phrase, "I", "you", "he",
"she", "we" or "they" is moved as usual, and so is a lone "it" or "that" after "is" or "was".

After "is", "are", "was" or "were", a "this", "that", "these" or "those" is the whole subject before
an article, a possessive or a pronoun, as in "Is that your signature?". It stays with "one", unless
that's "one of", and with an owner that has no capital, other than a few such as "counsel's" and
"yesterday's". It also stays with a weekday or a body that something is then asked of, as in "Was
that Friday's meeting cancelled?".

A question isn't simple, and is quoted, in these cases:

- It has a tag or no question mark, its subject is unclear, or its "'d" or "'s" may be "did" or
  "does".
- Its subject runs on into a clause that opens with "I", "you", "he", "she", "we" or "they", as in
  "Was the door you used locked?" and "Who was it you saw?". A later clause is reported, as in "Was
  that the last time you saw him?". But it's quoted if the subject's end is unclear ("Was the door
  open the night you left?"), or if the clause has a word to spare that could be what's asked ("Did
  the phone call you made help?").
- A longer opening phrase has a clause or an aside in it, or a noun that may be the subject follows
  the auxiliary, as in "Which of the doors did the porter lock?". A noun counts if a verb or a spare
  preposition may follow it, or if the phrase asks for a time, a side or a kind.
- Its subject begins with "that" or the like, and either ends with an adjective or leaves what could
  be a noun, as in "Was that normal practice?" and "Was that normal for you?". This doesn't apply
  after "who", "what", "which" or "whose", or to "Was that normal?".
- A negative was spoken before a subject that begins with a count, or has an "or" or a word such as
  "any", "every", "some", "one", "a single" or "anyone". "Didn't anyone check?" asks whether nobody
  did, and "whether anyone had not checked" wouldn't. In a question that takes a yes or a no, the
  same goes for "a" and "an".
- Reordering would cut a day phrase, an amount or a name, as in "Was the meeting this morning?",
  "Was that last Friday difficult?" and "Was the cost £4 million?".
- Its last noun could be its verb, as in "Who did the safety check?". After a name, a pronoun or a
  word such as "nurse", it's taken for the verb.

### Fillers

The fillers are "um", "er", "erm", "uh" and "you know", with a comma or the sentence's start before
them, and a comma or its full stop after. So is an "I mean" that has only other fillers or a "Well,"
before it. "ER", and an "Um" with a capital in mid-sentence, may be names and aren't fillers.
**Original** lists each filler that went.

**At either end,** or after an opening such as "Well," or "So,", a filler goes with its comma. But
these may be meant, and are converted as any other words are:

- one that ends a sentence after "said" or "says", or after a lone clause such as "What he did", and
  the "er, you know" of "someone, er, you know";
- an opening "You know," before "don't you" or "do you", or with a later comma or a hesitation
  before "what", "why", "how", "whether" or a clause with "that";
- those of a sentence that has nothing else, or only "Well,".

**In mid-sentence,** a filler may mark a correction, so it goes only in these safe forms, where "|"
is its place. Both commas go:

- between "a", "an", "the", "my", "our", "your", "its" or "their" and its noun or adjective, between
  "the" and a number or a name, and between a title and its name: "the | office", "Mr | Smith";
- between a pronoun that's the subject and its verb: "I | checked it", "Did you | check it?";
- between "have", "do" or a word such as "could", with any "not", and its verb: "did not | check";
- after "be" or "have", before one of those words for "a" or "the", a number, a listed adjective or
  a day word, unless a new clause starts there: "was | a busy night", "had | 4 residents";
- between "at", "for", "from", "into", "of", "to" or "with" and such an "a" or "the";
- inside "last | Friday", "this | morning" and "yesterday | morning";
- between "and", "but" or "because" and "I", "we", "he", "she" or "they".

One comma stays:

- after an opening "Yes" or "No", before a subject pronoun or such an "a" or "the": "No | I didn't";
- where one of those small words is repeated: "I | I left";
- between an opening clause with "when", "while", "if", "before", "after" or "once" and a subject
  pronoun, if there's no other comma: "When I arrived | he had gone";
- in a list of three single words with "the" that ends its clause: "the keys | the log and the
  rota".

**Everywhere else it stays,** with its commas, as in "5 mg, er, 10 mg". The rules read past it, so
it raises no menu, and the other words are usually shifted as they would be without it. But it may
be converted as any other words are straight after a negative, between two numbers, names or days,
or between "before", "since" or "once" and a clause. A "you know" there is a menu.

### Transcripts

Tick **Transcript**, in **New testimony** or **Edit**, and each turn is minuted as its speaker's.
Unticked, all of the text is one witness's. In new testimony the box ticks itself while there are
two different tags, unless you've set it.

**Tags.** A tag opens a line, and may be indented. It's "Q" or "A" with a full stop or a colon, or
one to four words in capitals with a colon, such as "MR. McDONALD:" or "WITNESS 12:". "A.M." and "AT
10:30" aren't tags. A tag starts a turn and a paragraph, and the turn lasts until the next one. A
figure straight after it, as in "A. 12.", is an answer and not a label. Minutes leave the tag out,
but originals and unconverted sentences show it. A tag or a note inside a quotation is only quoted
words, if that's surely closed. The marks of "the boys' coats" and `a 6" pipe` don't close one from
an earlier turn.

**Notes.** Each line before the first tag, and any line that's wholly in round brackets, is a note.
It stands unchanged as a paragraph, and is numbered in the draft but needs no converting. A turn
carries on after a note.

**People.** "A", "THE WITNESS" and the whole of the Speaker's name, whatever its capitals and stops,
are the witness. "Q" is the person last named in a tag, even on a line by itself, other than the
witness and "THE CHAIR". If there's none, it's "Counsel". The others are listed under the hearing's
details, where you can change their names and pronouns. They start as "Mr Hale" or "the Chair", with
their title's pronoun or else "they". The witness's first sentence after someone else's turn has
"replied" in place of "said".

**Giving a turn away.** The draft shows whose each turn is, and **Original** gives it to the witness
or to anyone listed. That changes no later "Q". It lasts while any sentence of the turn is left as
it was, unless the tag is changed, and the person stays listed even if their own tag goes. An answer
that the new speaker isn't offered lapses, and so does a frame that was reworded to open with
someone else's name.

### Minutes that are pasted back

- A sentence that opens with the speaker's name, however it's punctuated, and a verb such as "said",
  "asked" or "told" is left as minutes. For "She said that", you're asked who "she" is.
- Any other sentence that could be minutes waits behind a **Minutes** menu, even if it might be
  quoted. That's "She said it was", "Okafor said" or "The witness said", even after an opening such
  as "In reply,". It's also one that names the speaker anywhere, and whatever follows known minutes
  in its paragraph. The menu goes once it's answered, and **Put it back** asks again.
- A sentence with any form of "I", "we" or "you" is testimony, unless that's in a quotation, a name
  or a filler that the rules read past. But it gets the menu if it opens as "Ms Okafor said that"
  does, or as "She said that" does among minutes.
- In anyone else's turn, "She said that…" and "Ms Okafor said that…" are their words, with no menu.
- A transcript's fair copy has no tags, and needn't have empty lines. It's known by a paragraph that
  opens as the witness's minutes, or with "[Not yet converted". Each sentence of its bracketed notes
  and other people's paragraphs then gets the menu, and so does the witness's "She added that".
- Such a paragraph opens with a name with capitals, such as "Counsel to the Inquiry", and "said",
  "asked", "added", "replied" or a reworded frame such as "explained that". Another name, such as
  "The usher", counts before "said that" or "asked whether" with no "I", "we" or "you".

### Rewording and editing

- Your wording for a word lapses if the page's own wording for it changes, as a date does with the
  hearing's. It holds again if that changes back. But your wording for a spoken "she" or "he"
  outlasts a change of the speaker's name or pronouns, unless it has a "(not …)" of its own.
- When you edit the testimony, a sentence that you leave as it is keeps its decisions. One that's
  said twice is told from its twin by its neighbours, or failing that by its order. Ticking or
  unticking **Transcript** keeps the decisions on the witness's sentences only.
- An edit can't be saved once another tab has changed the testimony. Once anything in a dialog has
  changed, only its buttons close it.

### Saved work

If the work can't be read, the page says so and opens on the sample. A reload ends Undo, so
testimony that's been replaced can't then be brought back. A browser that's killed may lose its last
minute of saves.

Work from an earlier version is minuted by today's rules, which may reword a sentence or ask about
it again. Each answer and rewording stays with its word, even where the page now writes that
differently, and a sentence that was settled as minutes or as testimony stays so. Work from before
transcripts opens unticked. In particular:

- It keeps its division into sentences until it's edited, unless it has a year such as '98. Then
  it's divided afresh, and a rewording of that apostrophe goes.
- A rewording that took out a hedge has no effect.
- Your wording for a day phrase that was left as spoken, or dated without asking, holds until the
  hearing date changes. It gives way at once if it would leave a "yesterday" in the minute, or if
  it's part of "a week ago yesterday".
- A rewording of a filler goes with the filler, and so does one of a part of "last, um, Friday". A
  filler that had been left out comes back if it isn't safe, unless you had reworded its comma or
  taken out the word before it. A sentence that you had reworded isn't quoted for its filler.

## Known wrong answers

The most harmful kinds come first. The page gives no warning of most of them, so you have to notice
the mistake, and reword or quote the sentence. The witness here is Ms Okafor (she), heard on 3 March
2027, and " / " is a new line.

### Words go to the wrong person

- Someone else's words with no quotation marks become the witness's own. "He wrote: I have taken 40
  tablets" gives "she had taken 40 tablets". So do "His words were: I killed her", "He said I will
  go", "He shouted, I will go", "He told me yesterday, I will go" and "He said, but I will go".
- A second witness is taken for the first. After "(The witness withdrew) / MR JOHN SMITH (sworn)",
  the heading and his answers are Ms Okafor's.
- An answer on its question's line is counsel's, as in "Q. Did you hit him? A. No, I did not."
- Questions go to whoever was last named. After "MS ROE: I object.", "THE CHAIRMAN:" or "THE
  USHER:", they're that person's until counsel has a tag again. "Questions by MR HALE" names nobody.
- Counsel takes "they" until that's changed, so Counsel's "You lost her keys" and "You lost your
  keys" get the same minute.
- Several people become the witness alone in "Did he see you both?", "Did the pair of you leave?",
  "You were both there", "Then you both left" and "You kept it to yourselves".
- A sentence can get the answer of its deleted twin. If "A. We did." is said twice, and one edit
  cuts the first and corrects the question before the second, the second takes the first one's "we".
- The "you" of "The man who believed you resigned" is taken for the one who resigned.
- Any line that looks like a tag is one, such as "DANGER: KEEP OUT" or a wrapped "A. Rao said". Join
  it to the line before, or put it in quotation marks.
- "12 Q. Did you", "Mr Hale:", "MR HALE (to the witness):" and a "Q" with no stop have no tag, so
  remove line numbers and page headings first. Two stray quotation marks can hide the tags between
  them. If the Speaker is "Ms Adaeze Okafor", "MS OKAFOR" is someone else.
- The "(Nods)" of "A. (Nods)", and a bracketed note that's wrapped, are taken for the witness's
  words.

### The meaning changes

- Telling a lie becomes lying down. "Did you lie under oath?" and "I didn't lie" have "lain", and
  "Do you lie to your patients?" has "lay".
- The frame cuts an opening phrase in two. "But for the alarm, he would have died" gives "But Ms
  Okafor said that for the alarm", and "So long as" goes the same way.
- The answer "No." before a figure is read as "number". "No. 3 residents were moved" gives "that no.
  3 residents had been moved".
- A negative is added where "wont" or "cant" is a noun that the words round it don't show. "True to
  his wont" gives "true to his will not".
- A correction in a safe form loses its filler, so "the nurse, er, the doctor and the porter" reads
  as three people. A "you know" that's meant can be lost at either end, as in "He is a friend, you
  know".
- An opening "Now," that means "these days" is left out, as in "Now, there are two nurses".
- A noun after "did" is taken for the verb. "I did risk assessments" gives "had risked assessments",
  and "end of life care", "care plans" and "work experience" go the same way.
- A numeral or a name is converted. "Type I diabetes" gives "Type she diabetes", "diagnosed with ME"
  gives "with her", and "the Do Not Resuscitate form" gives "the did Not Resuscitate form". "A
  Category I call", "grade I" and "part I" go wrong too, and "a living will" gives "a living would".
- Some questions ask something else. "Who had the pump checked?" gives "who the pump had checked",
  and "Was the force used reasonable?" gives "had been used reasonable". "Is that nurse's signature
  on page 4?" asks where it is, and "Was the nurse on the ward you visited in the room?" whether she
  was on the ward.
- An amount is taken for a label if it opens a line before a capital, as in "1.2 NTU was safe" and
  "I gave him / 10. He died".
- You can reword away a hedge that isn't listed, or a hedging verb with a capital in mid-sentence.

### A date is wrong or missing

- A day in the witness's story is counted from the hearing. "I moved in 2019, and next year I left"
  gives "in 2028". The same goes for "In 2019 he promised to fix it tomorrow" and "as if it was
  yesterday".
- "2 weeks 3 days ago" is dated by its 3 days alone, and "I last saw him this December" gives
  December 2027.
- Half of a rewording can outlive a new hearing date. If you reword "yesterday's report" by adding
  the date to "the", that date stays beside the new one.
- A date lands in the wrong place. "I gave yesterday's patient 5 mg" gives "the patient 5 mg of 2
  March 2027", and "I was told to yesterday" gives "told to 2 March 2027".
- "The vaccine did not last winter" and an opening "Today programme" are dated.
- "The night before last" and "last Christmas" are neither dated nor asked about. Nor are
  "not-today" and the "Yesterday" of "I told Smith Yesterday".

### Work is shifted twice, or lost

- Pasted minutes are shifted again if the Speaker isn't set to the witness's name, and it's blank at
  first in **New testimony**. So is a lone sentence of minutes with no "said" and no name, any text
  from before a transcript's first tag, and other people's minutes with none of the witness's beside
  them.
- Your correction lapses with no warning. If you reword the "she" for an "I" to "he", and then
  change **Pronouns**, the page's own word comes back.

### The sentence is garbled

- Everyday questions are put in the wrong order. "Was Mr Smith's death avoidable?" gives "whether Mr
  had been Smith's death avoidable". Others are "Where was Mr Smith's room?", "Was the decision to
  restrain him lawful?", "Was the man in bed 4 dead?", "Did you or did you not check it?", "Was the
  door the nurse used locked?", "Was the meeting last Friday difficult?" and "Was that policy at the
  time?".
- Some questions stay in the order that they were asked in, such as "Which doors were staff using?",
  "Which nurse did Smith bleep?", "Which of the wards was the fire?" and any inside a statement.
- An emphatic denial is scrambled. "At no time did I leave him" gives "had done she left him", and
  "At no stage was I warned" gives "had been she had warned".
- A filler can upset a statement's other words. "I do accept that mistakes, um, were made" has
  "mistook, um, had been made", and "You had a deputy you, um, trusted" has "a deputy her, um, had
  trusted".
- A filler with no commas isn't one, so "I um left" gives "she umed left". Nor is one before a "?",
  a "!", a "..." or no stop at all.
- A short form gets the wrong verb. "I'd no more hit him than fly" gives "had had no more hit him",
  "I'd work to do" gives "would", and "She's nothing to hide" gives "was". "Smith's owed an apology"
  is taken for an owner, so it's quoted, or left as spoken if the sentence has another verb.
- An idiom or a fragment is reported as a clause. "That said, I left" gives "that that had said",
  and "Not that I know of" gives "said that not that she knew of".
- An order is reported. "Explain why you left" gives "said that explain why", "Turn to page 4, where
  you say you left" gives "said that turn to", and "If you know, tell us" has "told [us?]".
- "Your Honour's copy" in a "Q" turn gives "Ms Okafor’s Honour's copy".
- "You" gets the wrong case. "After he left you locked it" and "He noticed you put it there" get
  "her", and "The letter he sent you was late" gets "she".
- A verb gets the wrong ending, as in "mishearded", "overslepted", "undided", "undoed" and
  "paniced". One after a noun may keep its tense, as "left" does in "Was that the reason the nurse
  left?".
- "It was '98 residents' week" is taken to hold a quotation, and "I filled in '20 were yours'" to
  hold a year.

### Blemishes

- A mark can take the wrong form. "He saw her work" gets "(not Ms Okafor)", and "He called her
  names" gets "(not Ms Okafor’s)".
- An item of a list is ended as a sentence, so "I wrote; and / (c) The key was lost" has "; and.". A
  note in the middle of a sentence cuts it in two.
- "12", "[12]", "B." and a label with no capital after it, as in "(a) the pump failed", aren't
  labels.
- A dash stays in front of the frame if it opens a later sentence of a turn, or if **Transcript** is
  unticked.
- "Um, The door" keeps its capital, as "Well, The door" does. A filler may stay in a safe form, as
  in "I had, um, the lock changed".
- Some sentences are quoted needlessly, and can't be reported instead. Among them are "Are you all
  right?", "Were you two hours late?", "Did the Trust claim you needed help?", "Who did the team
  call?", "Was that door heavy?", "Which of the nurses did the head count?" and "Who at the Trust
  had the lock changed?".

## The code

The page is written in Stet, whose pages are experimental.

    stet test       # runs the tests
    stet prove      # proves the claims
    stet release    # writes the site to site/dist

| In site/src | What it does | Start at |
|-|-|-|
| `reading/` | Cuts text into turns, sentences and words, and recognises the protected ones. | `words.stet` |
| `english/` | Knows verb forms, and finds a sentence's verbs and subjects. | `finite_verbs.stet` |
| `fillers/` | Decides what becomes of each filler. | `fates.stet` |
| `reporting/` | Makes one minute. Each rule proposes changes, and `pieces.stet` carries them out. | `report.stet` |
| `minutes/` | Holds the saved record, and works out its turns, lines and fair copy. | `record.stet` |
| `editions/` | Opens saved work, and upgrades what an earlier edition saved. | `saved_work.stet` |
| `desk.stet`, `app.stet`, `ui/` | Hold the page's state and views. | `app.stet` |

The files in `reporting/` whose names end in `promises.stet` say what the claims mean. They and the
tests have word lists of their own, so that one slip can't change both a rule and its check.

Each change works out the whole testimony again, which took about 60 ms for 275 converted sentences
and 200 ms for 1,100. A transcript takes somewhat longer, and one of 6,000 sentences took about 0.8
s.

The page uses Stet's look, icons, menus, dialogs, tabs, toasts, tooltips, shortcuts, file button and
undo. It leaves out extra/diff_view, which would show that words differ but not why, and couldn't
hold the menus. It leaves out extra/panes, since an original opens under its own sentence, and
combobox, since a doubt has only a few readings and a hearing only a few people.
