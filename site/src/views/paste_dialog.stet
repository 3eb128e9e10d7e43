// The dialog for pasting or opening text, which the labels and the landmarks share.
import icons { Icon }
import uploads
import widgets/dialog
import ../drafts { Draft }
import ../words { list_in_words }

// `found` counts what the text holds, and `existing` what the page has already. `problem` says why
// the text can't be used. Opening a CSV file sends its text, and submitting sends whether to
// replace what's there.
pub view PasteDialog(
  noun: Str,
  example: Str,
  edit draft: Draft,
  found: Int,
  existing: Int,
  unused: List<Text> = [],
  problem: Text?,
  starts_replacing: Bool,
  children: view(),
  on.open_csv: Text,
  on.submit: Bool,
  on.close,
) {
  var replaces = starts_replacing
  var file_problem = ""

  // A file's text goes straight to the var, since a text box would change its line endings.
  action open_files(files: List<File>) {
    restart if running

    file = files.first() else return
    opened = await Files.read_text(file)
    @file_problem = if opened is none {
      "That file isn't UTF-8 text. Save it as “CSV UTF-8”, or paste its cells."
    } else {
      ""
    }

    content = opened else return
    if Files.name(file).lower_ascii().ends_with(".csv") {
      await on.open_csv(content)
    } else {
      @draft = Draft.of_file(content, is_csv: false)
    }
  }

  fn edit_text(text: Str) {
    @draft = @draft.edited(text)
    @file_problem = ""
  }

  <dialog.Dialog class="paste" aria-label="Add {noun}s" on.close={on.close()}>
    <uploads.DropZone on.files={open_files(value)}>
      <form on.submit={on.submit(@replaces)}>
        <h2>"Add {noun}s"</h2>
        <label>
          "Paste them here"
          <textarea
            autofocus
            spellcheck="false"
            wrap="off"
            placeholder={example}
            value={@draft.text}
            on.input={edit_text(value)}
          ></textarea>
        </label>
        if not @file_problem.is_empty() {
          <p class="alert danger" role="alert">{@file_problem}</p>
        } else if problem is some(message) {
          <p class="alert danger" role="alert">{message}</p>
        }

        if not unused.is_empty() {
          <p class="alert warning" role="status">
            "These columns won't be used: {list_in_words(unused)}."
          </p>
        }

        children()
        if existing > 0 {
          <label>
            <input type="checkbox" checked={edit @replaces}/>
            "Replace the {existing.with_noun(noun, "{noun}s")} already here"
          </label>
        }

        <footer>
          <uploads.FileButton
            class="open-file"
            accept=".csv,.tsv,.txt"
            multiple={false}
            on.files={open_files(value)}
          >
            <Icon name={icons.file_up}/>"Open a file"
          </uploads.FileButton>
          <button type="button" on.click={on.close()}>"Cancel"</button>
          <button class="primary" disabled={found == 0}>
            "Add {found.with_noun(noun, "{noun}s")}"
          </button>
        </footer>
      </form>
    </uploads.DropZone>
  </dialog.Dialog>
}
