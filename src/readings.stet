// Reads all of a post's bold as what it asks for.
import ./ballots { Request }
import ./bold { Bold }
import ./history { asks_to_vote }
import ./names { Context }
import ./phrases
import ./quotations { Quotation }
import ./words

// A post's bold phrases, divided by whether they ask for anything.
pub data Reading {
  requests: List<Request> = [],
  phrases: List<Text> = [],
  emphasis: List<Text> = [],
}

// There's a "+1", or a phrase like it, under a quotation.
pub spec fn has_agreement(found: Bold) -> Bool {
  any passage in found.passages {
    passage.under is not none
      and any phrase in passage.phrases { quotations.agrees(words.split(phrase)) }
  }
}

pub fn read_post(found: Bold, context: Context) -> Reading {
  claim every request in result.requests {
    if request is :choose(choice) { context.choices.has(choice) }
  }

  claim if has_agreement(found) { asks_to_vote(result.requests) }

  if found.is_broken { return Reading { requests: [:unclear(:broken_tags)] } }

  var reading = Reading {}
  for passage in found.passages {
    if passage.under is some(name) {
      var quotation = Quotation.new(name)
      for phrase in passage.phrases { reading.add(phrase, quotation.requests(phrase, context)) }
    } else {
      for phrase in passage.phrases { reading.add(phrase, phrases.requests(phrase, context)) }
    }
  }

  reading
}

fn Reading.add(edit self, phrase: Text, take requests: List<Request>) {
  if requests.is_empty() { @emphasis.push(phrase) } else { @phrases.push(phrase) }
  @requests.append(requests)
}
