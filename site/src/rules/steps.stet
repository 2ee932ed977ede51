// The steps of the form.

pub table Step | label: Str  | question: Str {
  incident     | "Incident"  | "What, where and when?"
  people       | "People"    | "Who was there?"
  events       | "Events"    | "What happened, in order?"
  damage       | "Damage"    | "What was damaged?"
  follow_up    | "Follow-up" | "What will change?"
  names        | "Names"     | "Who did you mean?"
  notices      | "Notices"   | "Who must be told, and by when?"
  copies       | "Copies"    | "A copy for each reader"
}

pub fn Step.advice(self) -> Str {
  match self {
    :incident =>
      "Make the area safe and get help first. Whatever you enter here is saved as you go."
    :people => "List everyone you'll mention, including yourself, with every name that they go by."
    :events => "Use people's real names. They're replaced for you in the copies that you share."
    :damage => "Include equipment, stock and the building. A rough estimate is enough."
    :follow_up => "Look for the conditions that allowed it, rather than for someone to blame."
    :names =>
      "Your text has been searched for everyone's names and nicknames, and for likely misspellings."
    :notices =>
      "This page doesn't contact anyone. Tell each of them yourself, and tick them off here."
    :copies => "The committee and the notice board get roles in place of names."
  }
}
