// The made-up hearing that the page opens with, partly converted so that there's something to see.
import time { Date }
import ../reporting/hearing { Hearing }
import ./record { Record }

const testimony = """
  I wrote to you yesterday, and we will publish soon. I have managed the Millbrook pumping station
  for eleven years. I probably didn’t see the flood warning until 4.15 that morning.

  My supervisor told me, “We can’t afford a new pump, so don’t ask me again.” Why was the alarm
  switched off? We check the gauges twice a day, but our logs don’t always show it.

  I found about forty missing pages three days ago. Did you receive my copy? I’m not sure that
  anyone has read it. I will bring the originals next Friday. Thank you.
  """

pub fn sample_record() -> Record {
  var record = Record(Hearing {
    speaker: "Ms Okafor",
    gender: :she,
    body: "the Rivers Trust",
    listener: "the Chair",
    date: Date { year: 2026, month: 12, day: 1 },
  })

  record.revise(testimony)
  for index in 0..4 { record.convert(index) }
  record
}

pub fn is_sample(record: Record) -> Bool { record.testimony == testimony }
