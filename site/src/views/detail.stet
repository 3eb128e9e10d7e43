// One specimen: its label, the result, and the reasoning that led there.
import icons { Icon }
import ../georeference { Finding, examine }
import ../pieces { Piece, pieces_of }
import ../plot/scene { scene_of }
import ../reasoning { Step, reasoning, why_unresolved }
import ../specimens { Specimen }
import ../state
import ../words { position_in_words }
import ./amendments { Amendments }
import ./badges { StatusBadge, ink_of }
import ./plot { Plot }

pub view Detail(specimen: Specimen) {
  live finding = examine(specimen, state.places, state.assumed, decimals: state.decimals)
  live scene = scene_of(@finding, state.known_landmarks)

  <article class="detail" id="detail" aria-label={specimen.title()}>
    <div class="evidence">
      <LabelCard specimen={specimen} finding={@finding}/>
      if @scene is some(drawn) { <Plot scene={drawn} key={specimen.id}/> }
    </div>
    <div class="account" key={specimen.id}>
      <Result specimen={specimen} finding={@finding}/>
      <Reasoning steps={reasoning(specimen, @finding)}/>
    </div>
  </article>
}

view LabelCard(specimen: Specimen, finding: Finding) {
  <section class="label-card" aria-label="The label as written">
    <header>
      <h2>{specimen.title()}</h2>
      <span class="collected">{specimen.date}</span>
      <button class="ghost icon small" aria-label="Previous label" on.click={state.select_next(-1)}>
        <Icon name={icons.chevron_left}/>
      </button>
      <button class="ghost icon small" aria-label="Next label" on.click={state.select_next(1)}>
        <Icon name={icons.chevron_right}/>
      </button>
      <button
        class="ghost icon small"
        aria-label="Remove this label"
        data-tip="Remove this label"
        on.click={state.remove_label(specimen.id)}
      >
        <Icon name={icons.trash_2}/>
      </button>
    </header>
    <blockquote class="wording">
      for i, piece in pieces_of(specimen.wording, finding.question.parsed.parts) key i {
        <Marked piece={piece}/>
      }
    </blockquote>
    <OtherCells specimen={specimen}/>
  </section>
}

view OtherCells(specimen: Specimen) {
  live others =
    state.row_of(specimen).filter(it => not it.column.role.is_single() and not it.text.is_blank())

  if not @others.is_empty() {
    <dl class="cells" tabindex="0" aria-label="The rest of its row">
      for i, cell in @others key i {
        <div><dt>{cell.column.heading}</dt><dd>{cell.text}</dd></div>
      }
    </dl>
  }
}

view Marked(piece: Piece) {
  match piece.role {
    some(:clause(index)) => <mark class="ink-{ink_of(index)}">{piece.text}</mark>
    some(:unread) => <mark class="unread" title="Unread">{piece.text}</mark>
    some(:date | :route | :aside) => <span class="aside">{piece.text}</span>
    none => "{piece.text}"
  }
}

view Result(specimen: Specimen, finding: Finding) {
  <section class="outcome" aria-label="Result">
    <StatusBadge status={finding.status()}/>
    if finding.georeference() is some(found) {
      <dl>
        <div><dt>"Radius"</dt><dd class="radius">"{found.radius.with_commas()} m"</dd></div>
        <div>
          <dt>"Center (WGS 84)"</dt>
          <dd class="center">{position_in_words(found.center, finding.decimals)}</dd>
        </div>
      </dl>
    } else {
      <p class="why">{why_unresolved(specimen.full_text(), finding)}</p>
    }

    <Amendments specimen={specimen} finding={finding}/>
  </section>
}

view Reasoning(steps: List<Step>) {
  <section class="reasoning">
    <h3>"Reasoning"</h3>
    <ol>
      for i, step in steps key i {
        <li class={if step.clause is some(index) { "ink-{ink_of(index)}" } else { "plain-step" }}>
          <h4>{step.title}</h4>
          for j, sentence in step.sentences key j { <p>{sentence}</p> }
        </li>
      }
    </ol>
  </section>
}
