// What the tests of reading a label share.
import ../helpers { equator, finding_for }
import ./parse { Rewording, parse }

// Shows each part of the wording with what it was read as.
pub fn marked(wording: Str, rewordings: [Rewording] = []) -> List<Text> {
  parse(wording, rewordings, equator).parts.map(part => {
    role = match part.role {
      :clause(index) => "clause {index}"
      :date => "date"
      :route => "route"
      :aside => "aside"
      :unread => "unread"
    }

    "{role}: {wording[part.start..part.end]}"
  })
}

pub fn has_unread(wording: Str) -> Bool { marked(wording).any(part => part.starts_with("unread")) }

pub type Picks = List<u8> where it.size <= 4

// The ways that a label may be typed.
pub type Typing = as_given | title | capitals

pub fn typed(words: Str, typing: Typing) -> Text {
  match typing {
    :as_given => words
    :title => words.words().map(word => word[..1].upper_ascii() + word[1..]).join(" ")
    :capitals => words.upper_ascii()
  }
}

// Each kind of clause, and whether it has a distance.
pub const clause_forms = [
  ("Ashby", false),
  ("north end of Ashby", false),
  ("near Ashby", false),
  ("north of Ashby", false),
  ("just E of Ashby", false),
  ("between Ashby and Adams", false),
  ("midway between Ashby and Adams", false),
  ("within 2 mi of Adams", true),
  ("2 mi from Adams", true),
  ("2 mi N of Adams", true),
  ("2 mi N and 1 mi E of Adams", true),
  ("2 mi from Adams toward Ashby", true),
]

pub fn unread_in(wording: Str) -> List<Text> {
  finding_for(wording).question.parsed.unread_phrases(wording)
}
