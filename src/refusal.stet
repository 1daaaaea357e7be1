// Why a set of paperwork can't be used, and where to look.

pub data Source { file: Text, line: Int }

Source is Shown {
  fn text(self) -> Text { "{@file}:{@line}" }
}

pub data Refusal { source: Source, message: Text }

// The refusal of something, such as "carton C1", that may appear only once.
pub fn repeated(what: Str, first: Source, second: Source) -> Refusal {
  Refusal { source: second, message: "{what} already appears at {first}" }
}

pub fn unknown_carton(id: Str, source: Source) -> Refusal {
  Refusal { source, message: "carton {id} is on no shipping notice" }
}
