// What's known about nouns, which is chiefly which ones are spelled as verbs are, such as the last
// words of "the safety checks" and "the fire training".
import ../reading/kinds { word_set }
import ./verbs

// The known verbs that also name something that can be done.
pub const deeds = word_set("""
  act address alert appeal approach arrest attempt audit brief build burn call care challenge change
  charge check claim clean climb control copy count cover cut damage deal design dig draft drain draw
  drive drop email escape estimate feed file fill finish fit fix flow forecast form guard handle help
  hire interview launch lift list load lock log look mark measure monitor move note notice offer
  order overflow override pass pay pick plan play present press print pump query question read
  rebuild record release repair reply report request rescue reset review rewrite ring risk run search
  set share shoot show sign start step stop store study supply support sweep switch talk test text
  transfer trip turn update visit vote walk wash watch welcome work
  """)

const other_things = word_set("""
  aim amount answer base block break cause comment concern conduct contact crack delay demand dispute
  doubt drink end experience fall fear feature fight flood force fund grant guarantee guess head hope
  increase issue lead leak leave light limit matter mistake name object phone place point promise
  rest result return rise rule shot smell sound spill state stay stress struggle suspect telephone
  train travel trouble trust use value wait wish worry
  booking briefing building coaching counselling drawing dressing feeling finding funding handling
  hearing learning listing meeting mentoring monitoring planning posting reading recording ruling
  screening setting staffing testing timing training understanding warning washing wording writing
  """)

pub fn is_also_noun(term: Str) -> Bool {
  singular = verbs.base_of(verbs.head(term))
  deeds.has(singular) or other_things.has(singular)
}

// These seldom stand before another noun.
const doers = word_set("""
  nurse doctor surgeon consultant porter paramedic manager supervisor engineer inspector officer
  director chairman contractor colleague man woman
  """)

pub fn is_doer(term: Str) -> Bool { doers.has(term.trim_suffix("s")) }
