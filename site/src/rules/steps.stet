// The steps of the form.

pub table Step | label: Str | question: Str {
  incident     | "Incident" | "What, where and when?"
}

pub fn Step.advice(self) -> Str {
  match self {
    :incident =>
      "Make the area safe and get help first. Whatever you enter here is saved as you go."
  }
}
