// Finds the listed people in a text. fits.stet says which words are a match, sentences.stet which
// sentence it's in, and doubts.stet whether to ask about it.
import ./doubts { Doubt, doubt_about }
import ./fits { Fit, best_fits }
import ./joints { with_endings }
import ./report { PersonNumber }
import ./roster { Form, Roster }
import ./sentences { sentence_after, sentence_before }
import ./words { Token, text_of, tokens_of }

// `before` and `after` are the rest of the sentence.
pub data Mention {
  before: Text,
  text: Text,
  after: Text,
  candidates: List<PersonNumber>,
  doubt: Doubt?,
}

// They're the same words in the same sentence. A doubt that only comes from how the sentence reads
// plays no part.
pub fn are_twins(one: Mention, other: Mention) -> Bool {
  one.text == other.text
    and one.before == other.before
    and one.after == other.after
    and one.candidates == other.candidates
    and doubt_in_any_sentence(one) == doubt_in_any_sentence(other)
}

fn doubt_in_any_sentence(mention: Mention) -> Doubt? {
  if mention.doubt is some(:ordinary | :namesake | :nickname) { none } else { mention.doubt }
}

pub type Segment = prose(Text) | mention(Mention)

pub spec fn Segment.written(self) -> [u8] {
  match self {
    :prose(text) => text.bytes
    :mention(mention) => mention.text.bytes
  }
}

pub fn segments_of(text: Str, roster: Roster, extra_forms: [Form] = []) -> List<Segment> {
  claim result.flat_map(segment => segment.written()) == text
  claim every segment in result {
    if segment is :mention(mention) and mention.doubt is none { mention.candidates.size <= 1 }
  }

  endings = roster.endings + extra_forms.flat_map(form => form.endings)
  tokens = with_endings(tokens_of(text), endings)
  var segments = List<Segment>(), done = 0
  for start in 0..tokens.size {
    invariant segments.flat_map(segment => segment.written())
      == tokens[..done].flat_map(token => token.text.bytes)

    if start < done { continue }
    fits = best_fits(tokens, start, roster, extra_forms)
    if fits.is_empty() { continue }
    if done < start { segments.push(:prose(text_of(tokens[done..start]))) }
    segments.push(:mention(mention_of(tokens, fits, roster)))
    done = fits[0].end
  }

  if done < tokens.size { segments.push(:prose(text_of(tokens[done..]))) }
  segments
}

fn mention_of(tokens: [Token], fits: [Fit], roster: Roster) -> Mention {
  require not fits.is_empty(), 0 <= fits[0].start <= fits[0].end <= tokens.size
  claim result.text == tokens[fits[0].start..fits[0].end].flat_map(token => token.text.bytes)
  claim if result.doubt is none { result.candidates.size <= 1 }

  fit = fits[0]
  before = sentence_before(tokens, fit.start)
  candidates =
    Map.of(fits.filter_map(tied => tied.person), person => (person, true)).keys().sorted()
  Mention {
    before: text_of(before),
    text: text_of(tokens[fit.start..fit.end]),
    after: text_of(sentence_after(tokens, fit.end)).trim_end(),
    candidates,
    doubt: doubt_about(fit, candidates, tokens, before, roster),
  }
}
