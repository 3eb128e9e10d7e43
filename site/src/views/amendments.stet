// What a curator can add beside a label: a rewording of unread words, and evidence. There's
// no way to just pick one of a name's landmarks, since that takes evidence.
import ../georeference { Finding }
import ../specimens { Specimen }
import ../state

pub view Amendments(specimen: Specimen, finding: Finding) {
  for phrase in finding.question.parsed.unread_phrases(specimen.full_text()) {
    <UnreadPhrase specimen={specimen} phrase={phrase}/>
  }

  for i, rewording in finding.question.parsed.rewordings key i {
    <p class="reworded">
      <span>
        if rewording.meaning.is_blank() {
          "“{rewording.phrase}” is set aside."
        } else {
          "“{rewording.phrase}” is read as “{rewording.meaning}”."
        }
      </span>
      <button
        class="link"
        aria-label="Take back {rewording.phrase}"
        on.click={state.reword([specimen.id], rewording.phrase, none)}
      >
        "Take back"
      </button>
    </p>
  }

  <Evidence
    specimen={specimen}
    is_needed={finding.status() is :ambiguous | :too_vague}
    key={specimen.evidence}
  />
}

view UnreadPhrase(specimen: Specimen, phrase: Text) {
  var meaning = ""
  var is_for_all = false
  live others =
    state.specimens.filter(it => it.id != specimen.id and has_unread(it, phrase)).map(it => it.id)

  fn save(words: Str) {
    state.reword(
      if @is_for_all { @others + [specimen.id] } else { [specimen.id] },
      phrase,
      words.trim(),
    )
  }

  <form class="amendment" on.submit={save(@meaning)}>
    <label>
      "Read “{phrase}” as" <input placeholder="a landmark, or a clause" value={edit @meaning}/>
    </label>
    if not @others.is_empty() {
      <label>
        <input type="checkbox" checked={edit @is_for_all}/>
        "Also on {@others.size.with_noun("other label", "other labels")}"
      </label>
    }

    <div class="row">
      <button class="small" aria-label="Reword {phrase}" disabled={@meaning.is_blank()}>
        "Reword"
      </button>
      <button type="button" class="ghost small" aria-label="Set aside {phrase}" on.click={save("")}>
        "Set aside as irrelevant"
      </button>
    </div>
  </form>
}

fn has_unread(specimen: Specimen, phrase: Str) -> Bool {
  text = specimen.full_text()
  text.contains(phrase) and specimen.reading(state.places).unread_phrases(text).has(phrase)
}

view Evidence(specimen: Specimen, is_needed: Bool) {
  var typed = specimen.evidence

  <details class="added" open={is_needed or not specimen.evidence.is_empty()}>
    <summary>"Add evidence from other records"</summary>
    <form class="amendment" on.submit={state.set_evidence(specimen.id, @typed.trim())}>
      <label>
        "A clause, or a missing date"
        <input placeholder="such as “within 3 miles of …”" value={edit @typed}/>
      </label>
      <div class="row">
        <button class="small" disabled={@typed.trim() == specimen.evidence}>"Save evidence"</button>
        <small class="muted">"The label stays as it is."</small>
      </div>
    </form>
  </details>
}
