import ../reading/words { words_of }
import ./helpers { minuted }

fn reordered(sentence: Str) -> Text? {
  words = words_of(sentence)
  question = try read_question(words, 0)
  in_statement_order(words, question.inversion).map(word => word.text.lower_ascii()).join(" ")
}

test "the subject moves in front of the auxiliary" {
  (question, statement) = each(
    ("Did you read it?", "you did read it ?"),
    ("Why didn't the two engineers check?", "why the two engineers did not check ?"),
    ("Has anyone at the Trust seen it?", "anyone at the trust has seen it ?"),
    ("Was the pump in the shed checked?", "the pump in the shed was checked ?"),
    ("Was the pump faulty?", "the pump was faulty ?"),
    ("Is that true?", "that is true ?"),
    ("Was there a plan?", "there was a plan ?"),
    ("Who is the night manager?", "who the night manager is ?"),
    ("What was the cause of the flood?", "what the cause of the flood was ?"),
    ("What is the pump 4 gauge for?", "what the pump 4 gauge is for ?"),
    ("How many pumps do we own?", "how many pumps we do own ?"),
    ("Did the safety report mention it?", "the safety report did mention it ?"),
    ("If it was safe, why was it shut?", "if it was safe , why it was shut ?"),
  )

  expect reordered(question) == statement
}

test "nothing moves when the question word is the subject" {
  question =
    each("who signed it", "who did it", "who was there", "what will happen", "who is in charge")
  expect reordered("{question}?") == "{question} ?"
}

test "a question that isn't simple is refused" {
  question = each(
    "You read it, didn't you?",
    "Did you read it, and did you reply?",
    "Did the pump test fail?",
    "Was the pump faulty on Monday?",
    "What if it fails?",
    "Why not?",
    "Did?",
  )

  expect reordered(question) is none
}

test "'Didn't you or anyone check?' is quoted, since the minute would ask something else" {
  question = each("Didn't you or anyone check?", "Didn't someone check?", "Wasn't something done?")
  expect minuted(question) == "Ms Okafor asked: “{question}”"
}

test "a question isn't reordered through the middle of a number or a name" {
  question = each("Was the cost £4 million?", "Was the date 14 June?", "Was the manager Jo Smith?")
  expect minuted(question) == "Ms Okafor asked: “{question}”"
}

test "an amount or a name that's asked about follows the verb whole, or else is quoted" {
  amount = each("£4 million", "two hundred", "40 metres", "14 June", "9 am", "<5", "Jo Smith")
  for subject in ["it", "that", "the answer", "the last answer", "his answer"] {
    for rest in ["", " then", " in May", " high"] {
      question = "Is {subject} {amount}{rest}?"
      text = minuted(question)
      expect text == "Ms Okafor asked whether {subject} was {amount}{rest}."
        or text == "Ms Okafor asked: “{question}”"
    }
  }
}

test "a number or a name may still be a part of a question's subject" {
  (subject, rest) = each(
    ("Ward 4", "busy"),
    ("the second pump", "faulty"),
    ("the number 4 pump", "checked"),
    ("Jo Smith", "there"),
    ("Smith", "40"),
  )

  expect minuted("Is {subject} {rest}?") == "Ms Okafor asked whether {subject} was {rest}."
}

test "only a question's own verb is shifted" {
  (question, expected) = each(
    ("Which pump failed?", "which pump had failed."),
    ("Why did the safety checks fail?", "why the safety checks had failed."),
    ("Who checked the pumps installed in May?", "who had checked the pumps installed in May."),
    ("Aren't I right?", "whether she was not right."),
  )

  expect minuted(question) == "Ms Okafor asked {expected}"
}

test "a question is shifted just as the same statement is" {
  noun = each("pump", "report", "test", "safety checks", "repairs", "valve")
  for word in ["why", "how", "when", "where"] {
    expect minuted("{word} did the {noun} fail?") == "Ms Okafor asked {word} the {noun} had failed."
  }

  for word in ["which", "what"] {
    for (rest, expected) in [
      ("failed", "had failed"),
      ("did he see", "he had seen"),
      ("did Smith see", "Smith had seen"),
      ("will be sent", "would be sent"),
    ] {
      expect minuted("But {word} {noun} {rest}?") == "But Ms Okafor asked {word} {noun} {expected}."
    }
  }
}

test "a question whose auxiliary is unclear, or that has no question mark, is quoted" {
  expect minuted("Why'd he leave?") == "Ms Okafor asked: “Why'd he leave?”"
  expect minuted("Why did I go.") == "Ms Okafor said: “Why did I go.”"
}

test "a question is minuted as its plain form is, or else is quoted" {
  word = each("Why", "How", "Where", "When", "What", "Who")
  for subject in ["he", "you", "Smith", "the nurse"] {
    for (auxiliary, plain, stop) in [
      ("'d", "did", "?"),
      ("'s", "does", "?"),
      (" did", "did", "."),
      (" could", "could", "!"),
    ] {
      spoken = "{word}{auxiliary} {subject} leave{stop}"
      text = minuted(spoken)
      expect text.ends_with("“{spoken}”") or text == minuted("{word} {plain} {subject} leave?")
    }
  }
}

test "a statement may still open with a question word" {
  expect minuted("What is clear is that I left.").ends_with("what was clear was that she had left.")
}

test "'Didn't a nurse come?' is quoted, since the minute would ask something else" {
  expect minuted("Didn't a nurse come?") == "Ms Okafor asked: “Didn't a nurse come?”"
  expect minuted("Why wasn't an ambulance called?")
    == "Ms Okafor asked why an ambulance had not been called."
}

test "a negative is never moved past 'a' or 'an' in a question that takes a yes or a no" {
  subject = each("a nurse", "an ambulance", "a member of staff", "Smith and a nurse")
  for (auxiliary, rest, expected) in [
    ("didn't", "come", "had not come"),
    ("did not", "come", "had not come"),
    ("wasn't", "called", "had not been called"),
    ("hasn't", "been sent", "had not been sent"),
    ("can’t", "come", "could not come"),
  ] {
    for lead in ["", "But ", "If so, "] {
      question = "{lead}{auxiliary} {subject} {rest}?"
      expect minuted(question) == "Ms Okafor asked: “{question}”"
    }

    expect minuted("Why {auxiliary} {subject} {rest}?")
      == "Ms Okafor asked why {subject} {expected}."
  }

  expect minuted("Did {subject} come?") == "Ms Okafor asked whether {subject} had come."
  expect minuted("Didn't he call {subject}?")
    == "Ms Okafor asked whether he had not called {subject}."
}

test "'Who did the safety check?' isn't minuted as something that the safety did" {
  expect minuted("Who did the safety check?") == "Ms Okafor asked: “Who did the safety check?”"
}

test "a question is quoted where its last noun could be its verb" {
  deed =
    each("check", "test", "review", "audit", "repair", "work", "count", "transfer", "run", "call")
  for lead in ["Who did", "Who does", "Which nurse did", "How many staff do", "But who did"] {
    for thing in ["the safety", "the MRSA", "Smith's pump", "that", "the second", "blood"] {
      for rest in ["", " yesterday", " on the ward"] {
        question = "{lead} {thing} {deed}{rest}?"
        expect minuted(question) == "Ms Okafor asked: “{question}”"
      }
    }
  }
}

test "a question is still reported where only one word can be its verb" {
  (question, expected) = each(
    ("Who did the work?", "who had done the work."),
    ("Who did the Trust appoint?", "who the Trust had appointed."),
    ("Who did the driver see?", "who the driver had seen."),
    ("Who did the nurse call?", "who the nurse had called."),
    ("Who did Dr Rao check?", "who Dr Rao had checked."),
    ("Who did they check?", "who they had checked."),
    ("Who did the board report to?", "who the board had reported to."),
    ("Who didn't the team check?", "who the team had not checked."),
    ("Who will the team check?", "who the team would check."),
    ("What did the team check?", "what the team had checked."),
    ("When did the team check?", "when the team had checked."),
  )

  expect minuted(question) == "Ms Okafor asked {expected}"
}

test "'Was that last Friday difficult?' isn't reordered through its subject" {
  question = "Was that last Friday difficult?"
  expect minuted(question) == "Ms Okafor asked: “{question}”"
}

test "a day after 'that' is parted from it only where nothing more is asked of the day" {
  day = each("last Friday", "next Monday", "last Friday night", "last June", "last Friday's shift")
  for subject in ["that", "this", "the one"] {
    for rest in ["difficult", "so hard", "cancelled", "a bad one", "at work difficult"] {
      for lead in ["Was", "Why was", "Wasn't"] {
        question = "{lead} {subject} {day} {rest}?"
        expect minuted(question) == "Ms Okafor asked: “{question}”"
      }
    }
  }

  for rest in ["", " too", " at noon", " on the ward", " or later"] {
    expect minuted("Was that {day}{rest}?", answer: :unchanged)
      == "Ms Okafor asked whether that had been {day}{rest}."
  }
}

test "a question's 'did' helps a verb that the page doesn't know" {
  expect minuted("Did you unlock the door?")
    == "Ms Okafor asked whether the Chair had unlocked the door."
}

test "after a pronoun, an unlisted verb is minuted as a listed one is" {
  verb = each("unlock", "bleep", "sedate", "triage")
  for opening in ["", "Why ", "Who ", "Which ward ", "How many patients ", "If so, what "] {
    for auxiliary in ["did", "didn't", "do", "would"] {
      for subject in ["you", "they", "I", "you ever"] {
        for rest in ["", " for the blood test"] {
          listed = minuted("{opening}{auxiliary} {subject} inspect{rest}?")
          expect minuted("{opening}{auxiliary} {subject} {verb}{rest}?")
            == listed.replace("inspected", "{verb.trim_suffix("e")}ed").replace("inspect", verb)
        }
      }
    }
  }
}

test "a word that's no verb isn't taken for an unlisted one" {
  (question, expected) = each(
    ("Did he earlier?", "whether he had done earlier."),
    ("Did he afterwards?", "whether he had done afterwards."),
    ("Did he instead call Smith?", "whether he had instead called Smith."),
    ("Who did you favours?", "who had done the Chair favours."),
    ("Who did you a favour?", "who had done the Chair a favour."),
  )

  expect minuted(question) == "Ms Okafor asked {expected}"
}

test "a simple question becomes a statement" {
  (spoken, expected) = each(
    ("Did you read my letter?", "asked whether the Chair had read her letter."),
    ("Why wasn't I told?!", "asked why she had not been told."),
    ("Didn't the two pumps fail?", "asked whether the two pumps had not failed."),
    ("What do you want?", "asked what the Chair wanted."),
    ("Doesn't it matter?", "asked whether it did not matter."),
    ("Shall I go on?", "asked whether she should go on."),
    ("Would you agree?", "asked whether the Chair would agree."),
    ("Are we late?", "asked whether the Trust was late."),
    ("Who signed it?", "asked who had signed it."),
    ("If it was safe, did they say so?", "asked, if it had been safe, whether they had said so."),
  )

  expect minuted(spoken) == "Ms Okafor {expected}"
}

test "'Didn't anyone check?' is quoted, since the minute would ask something else" {
  question = each("Didn't anyone check?", "Why wasn't anything done?", "Why didn't anyone call me?")
  expect minuted(question) == "Ms Okafor asked: “{question}”"
}

test "any other negative question is reported" {
  (spoken, expected) = each(
    ("Didn't the nurse see anyone?", "whether the nurse had not seen anyone."),
    ("Did anyone not sign?", "whether anyone had not signed."),
    ("Wasn't there anyone on duty?", "whether there had not been anyone on duty."),
    ("Who hasn't any money?", "who had not any money."),
    ("Did he know there wasn't any water?", "whether he had known there had not been any water."),
  )

  expect minuted(spoken) == "Ms Okafor asked {expected}"
}

// "Not anyone" is nobody, but "anyone not" is somebody.
const swayed_subjects = [
  "anyone", "anybody", "anything", "everyone", "everybody", "everything", "any nurse",
  "any of them", "either nurse", "every nurse", "one nurse", "one of them", "a single nurse",
  "anyone's nurse", "ANYONE", "someone", "somebody", "something", "some nurses", "each nurse",
  "many nurses", "most nurses", "several nurses", "nobody", "two nurses", "a few nurses",
  "Smith or Jones", "they or anyone", "the nurse or the doctor", "a member of any team",
]

test "a negative that was asked before 'anyone', or its like, is never minuted after it" {
  lead = each("", "why ", "what ", "which pump ", "But ", "If so, why ", "Did he go, and ")
  (auxiliary, rest) = each(
    ("didn't", "check"),
    ("did not", "check it"),
    ("doesnt", "know"),
    ("can’t", "help me"),
    ("cannot", "say"),
    ("wasn't", "told"),
    ("hasn't", "been seen"),
    ("won't", "recalibrate"),
    ("didn't", "call, who was on duty"),
  )

  for subject in swayed_subjects {
    question = "{lead}{auxiliary} {subject} {rest}?"
    expect minuted(question) == "Ms Okafor asked: “{question}”"
  }
}

test "a question with no negative before 'anyone', or its like, is still reported" {
  subject = each(swayed_subjects)
  expect minuted("Did {subject} check?") == "Ms Okafor asked whether {subject} had checked."
  expect minuted("Did {subject} not check?") == "Ms Okafor asked whether {subject} had not checked."
  expect minuted("Didn't he see {subject}?") == "Ms Okafor asked whether he had not seen {subject}."
}

test "'this' may be a question's whole subject, even before a weekday" {
  expect minuted("Is this Friday?") == "Ms Okafor asked whether that was [Friday?]."
}
