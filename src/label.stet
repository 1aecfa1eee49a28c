// What the tally calls a delivery or a save: DRAFT-NAME, or else SAVED-AS:DRAFT-NAME.
//
// A delivered message keeps its draft's name. A save's message gets the name that its caller chose,
// which two saves may both want, so its label has both. Neither part has a colon, since a message's
// name is taken without its flags.

pub data Label { draft_name: Str, saved_as: Str? }

pub fn Label.text(self) -> Text {
  if @saved_as is some(name) { "{name}:{@draft_name}" } else { @draft_name }
}

pub fn parse(text: Str) -> Label {
  match text.cut(':') {
    (saved_as, some(draft_name)) => Label { draft_name, saved_as }
    (draft_name, none) => Label { draft_name, saved_as: none }
  }
}

pub fn Label.is_save(self) -> Bool { @saved_as is not none }

pub fn Label.message_name(self) -> Str { @saved_as else @draft_name }

test "a label reads back" {
  written = Label { draft_name: "1.R2.mailquota", saved_as: each(none, "", "a") }
  expect parse(written.text()) == written
}
