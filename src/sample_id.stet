// A sample's id spells out its key, apart from the beach, since an instrument has only one. So it
// needs no storage, and samples that were saved before there were ids have one too.
pub type SampleId { pub instrument: Text, pub taken_at: Moment, pub bottle: Int }

pub SampleId is Shown, FromText {
  fn text(self) -> Text { "{@instrument}_{@taken_at.micros()}_{@bottle}" }

  // It takes no other spelling of the numbers.
  fn read(text: Str) -> SampleId? {
    [instrument, micros, bottle] = text.split('_').list() else return none
    taken_at = try Moment.checked_from_micros(try micros.to_int())
    id = SampleId { instrument, taken_at, bottle: try bottle.to_int() }
    if id.text() == text { id } else { none }
  }
}
