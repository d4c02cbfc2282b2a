# Minuted

A web page that turns a witness's own words into third-person minutes.

> I wrote to you yesterday, and we will publish soon.
>
> Ms Okafor said that she had written to **[you ▾]** on 30 November 2026, and **[we ▾]** would publish soon.

1. Press **New testimony**, paste it in, and set the speaker and the hearing date.
2. Press **Convert next** (or `N`) for each sentence. Verbs shift back, pronouns and day words are
   resolved, and simple questions become statements.
3. Answer the amber menus (`D` opens the next). The page asks about "we", "you", "here", "last
   Monday", "they read" and other words that have several readings.
4. **Original** shows what was said, and why each word changed. From there you can reword the
   sentence, quote it instead, or put it back.
5. Copy, download or print the **Fair copy**. Anything unfinished stands in square brackets.

There's no server. The work is kept in the browser, one testimony at a time.

It's written in Stet, whose pages are experimental, and has only been tried in Chromium.

    stet run --watch    # serves it at http://127.0.0.1:8080 (needs Node 22.15 or later)
    stet prove          # proves the claims
    stet test           # runs the tests
    stet release        # writes the site to site/dist

## The rules that it keeps

**Negatives, numbers and hedges survive.** It's proved that each word which is recognised as one of
these is in the converted sentence, unchanged and as often as it was spoken, whatever the rules
propose and however the clerk rewords it. The only other outcome is that the whole sentence is kept
word for word. It's also proved that the copied or downloaded text holds every converted sentence.
Recognising the words is only tested. That goes by digits and the lists in `reading/kinds.stet`, and
includes spelling "n't" out as "not". A hedge that's a verb, such as "I think" or "may", is shifted
like any other verb. Its survival is only tested, and it isn't locked against rewording. That a
negative still denies the same thing, once a question has been reordered, is only tested too.

**A nested quotation is untouched.** A whole quotation is one such protected word, so the same proof
covers it. Finding where it begins and ends is only tested.

**"Yesterday" is counted from the hearing date.** It's proved, for every hearing date from the year
2 to 9997, that the dates worked out for yesterday, today, tomorrow and the days either side are the
right number of days away. So is the count to the nearest Monday, or other weekday, before and after.
Spotting those words, writing the date out, and weeks, months and years are only tested.

**A sentence is never shifted back twice.** Minutes are worked out afresh from the spoken words, and
are never stored. It's proved that converting a sentence again changes nothing, and that no
conversion, answer, rewording or change to the hearing's details alters the spoken words. It's only
tested that "had written" and "would" go no further back, and that the page's own minutes are
recognised if they're pasted back in.

The proofs are about calls that return. Everything else is only tested: the grammar, the wording,
saving, undo, and all that the page draws.

## What it can't do

The grammar is rules of thumb over word lists, for British English, and it will sometimes miss a
verb or shift a word that isn't one. So read each sentence, and reword what's wrong. All of the text
is taken to be one witness's, so remove counsel's questions first. Each change works out the whole
testimony again, which took about 60 ms for 275 converted sentences and 200 ms for 1,100.

## Choices where the brief is silent

- "Yesterday", "today", "tomorrow", "tonight" and phrases such as "this morning" are dated whatever
  word comes before them, unless they're in a name. A name is told by a capital in mid-sentence and
  the words beside it, as in "the Today programme" or "USA Today". A day word that's hyphened to
  another, as in "yesterday-ish", isn't recognised.
- A weekday is left as spoken if its own date follows it, as in "Friday 14 June" or "Friday the
  26th". Any other number after it, as in "Last Friday, 20 staff left", makes no difference.
- A day phrase that begins with "last" or "next", straight after "this", "that", "one" or "the
  same", may be a day near the hearing or a day in the witness's story. So "that last night" is a
  menu, as "her last week" is. It offers the date or dates and the words as spoken, and is undecided
  until it's answered. "His last night", "the last Friday in June" and "that Friday" are left.
- "Ago" is counted from a day word that comes straight after it, so "a week ago yesterday" is a week
  before yesterday's date. Otherwise it's counted from the hearing.
- An order, a fragment, a tag question or a question with an unclear subject is quoted, not reworded.
- A question is quoted if a negative was spoken before its subject, and the subject begins with
  "any", "either", "every", "one", "a single" or a compound such as "anyone" or "everything". "Didn't
  anyone check?" asks whether nobody did, and "whether anyone had not checked" wouldn't.
- The frame is always "said", "added" or "asked", since "admitted" or "claimed" would be a finding.
- A later "we" or "you" follows the answer for the one before it in the sentence, until it's changed.
- Where someone else shares the speaker's pronoun, the speaker is named, as in "her (Ms Okafor)".
- A sentence that opens with the speaker's name and "said that" is left as minutes. For "She said
  that", the clerk is asked, unless it goes on to say "I", "we" or "you".
- Quotation marks round the whole testimony are taken off. A quotation that's never closed runs to
  the end of its paragraph, and a note in square brackets is treated as a quotation.
- An opening "Well," or "Now," is left out, and a paragraph's number is kept.
- The past tense of a supposition, as in "if I knew, I would say", isn't shifted.
- The clerk's own wording for a word lapses if the page's wording for it changes, so that a date
  can't go stale. In work that was saved while the page left a day phrase as spoken, or dated it
  without asking, the clerk's wording for it holds until the hearing date changes. It gives way at
  once if it would leave a "yesterday" in the minute, or if it's part of "a week ago yesterday".

## The code

| In site/src | |
|-|-|
| `reading/` | Cuts text into sentences and words, and recognises the protected ones. |
| `english/` | Verb forms, and finding the verbs and subjects of a sentence. |
| `reporting/` | Each rule proposes changes in a draft, and `pieces.stet` carries them out. Start at `report.stet`. |
| `minutes/` | The saved record, and the lines and fair copy that follow from it. |
| `desk.stet`, `app.stet`, `ui/` | The page's state and views. |

The page uses Stet's look, icons, menus, dialogs, tabs, toasts, tooltips, shortcuts, file button and
undo. It leaves out extra/diff_view, which would show that words differ but not why, and couldn't
hold the menus. It leaves out extra/panes, since an original opens under its own sentence, and
combobox, since a doubt has only a few readings.
