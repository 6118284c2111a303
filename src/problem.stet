// A mistake in the family's files, and where it is.

pub data Place { file: Text, line: Int }
pub data Problem { place: Place, message: Text }

pub fn Place.text(self) -> Text { "{@file}:{@line}" }

pub fn Place.problem(self, message: Str) -> Problem { Problem { place: self, message } }

pub fn Problem.text(self) -> Text { "{@place.text()}: {@message}" }
