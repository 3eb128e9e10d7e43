// Reads a whole label: its wording, with any rewordings, and then its evidence.
import json { Json }
import ../gazetteer { Gazetteer }
import ./clauses { Clause, Name, Relation }
import ./dates/collected { Dated }
import ./offsets { NamesBefore }
import ./phrases { Parser, Part }
import ./tokens { Token, tokens_of }
import ./ways { by_winding_ways, with_ways_off_unread }

// What a curator has said that an unread phrase means. A blank meaning sets the phrase aside.
pub data Rewording is Json { phrase: Text, meaning: Text }

// `rewordings` has those that were used. `run_ons` has the clauses that follow another with no
// pause, as the second does in "1 mi E of the mill 2 mi N of Ashby".
pub data Parsed {
  clauses: List<Clause> = [],
  run_ons: List<Size> = [],
  dated: Dated = Dated {},
  parts: List<Part> = [],
  rewordings: List<Rewording> = [],
}

// All that evidence knows of the wording before it: a name that an offset could still trail,
// whether a road or the like was mentioned, and the relation of the last clause.
data Ending {
  lone_name: Frozen<Name>? = none,
  is_winding: Bool = false,
  relation: Relation? = none,
}

pub fn parse(wording: Str, rewordings: [Rewording], gazetteer: Gazetteer) -> Parsed {
  parse_from(0, wording, rewordings, gazetteer, Ending {}).0
}

// The positions in a reading are in this text.
pub fn full_text_of(wording: Str, evidence: Str) -> Text { "{wording}\n{evidence}" }

pub fn parse_with_evidence(
  wording: Str,
  evidence: Str,
  rewordings: [Rewording],
  gazetteer: Gazetteer,
) -> Parsed {
  // Evidence can only add to what the label's own words are read as.
  spec alone = parse(wording, rewordings, gazetteer)
  claim alone.clauses.size <= result.clauses.size
    and identical(result.clauses[..alone.clauses.size], alone.clauses[..])
  claim alone.parts.size <= result.parts.size and result.parts[..alone.parts.size] == alone.parts

  (own, ending) = parse_from(0, wording, rewordings, gazetteer, Ending {})
  text = full_text_of(wording, evidence)
  own.followed_by(parse_from(wording.size + 1, text, rewordings, gazetteer, ending).0)
}

fn Parsed.followed_by(self, added: Parsed) -> Parsed {
  var dated = @dated
  dated.add(added.dated)
  Parsed {
    clauses: @clauses + added.clauses,
    run_ons: @run_ons + added.run_ons.map(index => index + @clauses.size),
    dated,
    parts: @parts + added.parts.map(part => match part.role {
      :clause(index) => Part { ..part, role: :clause(index + @clauses.size) }
      else => part
    }),
    rewordings: @rewordings + added.rewordings,
  }
}

// `earlier` is how the text before `start` ended.
fn parse_from(
  start: Size,
  text: Str,
  rewordings: [Rewording],
  gazetteer: Gazetteer,
  earlier: Ending,
) -> (Parsed, Ending) {
  var tokens =
    tokens_of(text[start..]).map(it => Token { ..it, start: it.start + start, end: it.end + start })
  var done = List<(Part, Rewording)>()
  loop {
    (parsed, ending) = parse_tokens(tokens, gazetteer, earlier)
    waiting = parsed.parts.filter_map(part => {
      if part.role != :unread or done.any(it => it.0.start == part.start) { return none }
      (part, try rewordings.first_where(it => it.phrase == text[part.start..part.end]))
    })

    (part, rewording) = waiting.first() else return (parsed.with_record_of(done), ending)

    tokens = reworded(tokens, part, rewording.meaning)
    done.push((part, rewording))
  }
}

// Each phrase is listed once, however often it's in the wording.
pub fn Parsed.unread_phrases(self, wording: Str) -> List<Text> {
  unread = @parts.filter(part => part.role == :unread)
  Set.of(unread.map(part => Text(wording[part.start..part.end]))).keys()
}

// The new tokens all stand where the old phrase does, so the wording itself is never touched.
// They keep the marks round it, since a dash there may leave a date open.
fn reworded(tokens: [Token], part: Part, meaning: Str) -> List<Token> {
  replaced = tokens.filter(token => part.start < token.end and token.start < part.end)
  var added = tokens_of(meaning).map(token => Token { ..token, start: part.start, end: part.end })
  if not added.is_empty() {
    added[0].before = replaced[0].before + added[0].before
    added[added.size - 1].after += replaced[replaced.size - 1].after
  }

  tokens.filter(token => token.end <= part.start)
    + added
    + tokens.filter(token => token.start >= part.end)
}

// A phrase that was set aside has no tokens left, so it gets its part back here.
fn Parsed.with_record_of(take self, done: [(Part, Rewording)]) -> Parsed {
  for (part, rewording) in done {
    @rewordings.push(rewording)
    if not @parts.any(other => other.start <= part.start < other.end) {
      @parts.push(Part { ..part, role: :aside })
    }
  }

  @parts.sort_by(part => part.start)
  self
}

fn parse_tokens(tokens: [Token], gazetteer: Gazetteer, earlier: Ending) -> (Parsed, Ending) {
  var parser = Parser { names: NamesBefore(earlier.lone_name), is_winding: earlier.is_winding }
  phrases = parser.read_phrases(tokens, gazetteer)
  ending = Ending {
    lone_name: parser.names.lone,
    is_winding: parser.is_winding,
    relation: parser.clauses.last()?.relation,
  }

  parsed = Parsed {
    parts: with_ways_off_unread(phrases, parser.clauses, earlier.relation),
    dated: parser.dates.read_whole(tokens),
    run_ons: parser.run_ons,
    clauses: if parser.is_winding {
      by_winding_ways(take parser.clauses)
    } else {
      take parser.clauses
    },
  }

  (parsed, ending)
}
