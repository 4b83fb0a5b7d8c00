// Getting the register out of the browser and back in, and starting over.
import browser
import calls
import icons { Icon }
import router
import uploads { FileButton }
import widgets/dialog
import ../book
import ../room
import ../rules/pay_run { Run }
import ../rules/refusal { Refusal }
import ../rules/register { Register }
import ../sample
import ../store { Saved }
import ../words
import ./modal { Modal }

pub fn download() {
  text = store.encode(Saved { register: book.current, is_sample: book.is_sample })
  Files.download(File([text], "piecework-{book.today}.json"))
}

fn consequences(lost: [Run]) -> Text {
  if book.is_unreadable {
    return "The damaged copy is downloaded first. Keep it, because it will no longer be in this browser."
  }

  replaces = "This replaces every worker, style, bundle and pay run that's in this browser."
  if lost.is_empty() { return replaces }
  (runs, total) = (lost.size.with_noun("run", "runs"), words.taka(lost.sum(it => it.total())))
  "{replaces} You'd lose {runs}, which paid {total}. Their tickets could be paid twice. The present register is downloaded first."
}

// Returns false if the clerk would rather keep what she has.
fn replace_register(saved: Saved, question: Str) -> Bool {
  lost = book.runs_lost_by(saved)
  detail = consequences(lost)
  if not await dialog.confirm(question, detail: detail, accept: "Replace", is_destructive: true) {
    return false
  }

  if book.runs_lost_by(saved) != lost { fail calls.invalid(refusal.explain(:changed_meanwhile)) }
  if not lost.is_empty() { download() }
  if book.is_unreadable {
    download_damaged()
    book.discard_damaged()
  }

  await book.replace_all(saved)
  router.push("/")
  true
}

var is_filling_storage = false

task measure_storage {
  restart on book.stored_file

  @is_filling_storage = await room.is_running_out(book.stored_file)
}

fn clear_out() {
  detail = "They're finished and paid. No more repairs can be entered on them. A backup is downloaded first: keep it, because the slips that they're on will be only there."
  bundles = book.current.old_bundles().size.with_noun("old bundle", "old bundles")
  if not await dialog.confirm(
    "Clear out {bundles}?",
    detail: detail,
    accept: "Back up and clear out",
  ) {
    return
  }

  download()
  backed_up = book.current
  book.change("clearing out old bundles", it => {
    if it.runs != backed_up.runs { fail Refusal.changed_meanwhile }
    it.clear_out()
  })
}

pub view BackupButton() {
  var is_open = false

  <button
    class="ghost end"
    aria-label="Backup"
    disabled={not book.is_open}
    on.click={@is_open = true}
  >
    <Icon name={icons.hard_drive_download}/><span class="wide-only">"Backup"</span>
  </button>
  if @is_open { <Backup on.close={@is_open = false}/> }
}

view Backup(on.close) {
  var problem: Text? = none

  action start_from(saved: Saved, question: Text) {
    skip if running

    if await replace_register(saved, question) { await on.close() }
  }

  action restore(file: File) {
    skip if running

    saved = store.decode(await Files.read_text(file) else "") else {
      @problem =
        "That file isn't a backup of a register, or it has been damaged. Nothing was changed."
      return
    }

    @problem = none
    start_from(saved, "Restore this backup?")
  }

  <Modal title="Backup" on.close={on.close()}>
    <p>
      "The register is kept only in this browser. Download a copy after each pay run, or to move it to another computer."
    </p>
    <div class="row">
      <button class="primary" on.click={download()}>
        <Icon name={icons.download}/>"Download a backup"
      </button>
      <FileButton accept=".json" multiple={false} on.files={for file in value { restore(file) }}>
        "Restore a backup"
      </FileButton>
    </div>
    if not book.current.old_bundles().is_empty() {
      <p>
        "When the browser runs short of room, "
        <button class="link" on.click={await clear_out()}>"clear out old bundles"</button> "."
      </p>
    }
    if @problem is some(message) { <p class="alert danger" role="alert">{message}</p> }
    <div class="row">
      <button
        class="link"
        on.click={start_from(Saved { register: Register() }, "Start an empty register?")}
      >
        "Start an empty register"
      </button>
      <button
        class="link"
        on.click={start_from(
          Saved { register: sample.factory(book.today), is_sample: true },
          "Load the sample?",
        )}
      >
        "Load the sample"
      </button>
      <button class="end" on.click={on.close()}>"Close"</button>
    </div>
  </Modal>
}

// What the clerk has to know about the register before she works on it.
pub view Notices() {
  if book.has_save_failed {
    <p class="alert danger notice screen-only" role="alert">
      <span>
        "The browser couldn't save your last change. Download a backup before you close this tab."
      </span>
      <button class="small" on.click={download()}>"Download a backup"</button>
    </p>
  }
  if @is_filling_storage {
    <p class="alert warning notice screen-only">
      if book.current.old_bundles().is_empty() {
        "The register is filling this browser's storage, and has no old bundles to clear out. Saving may soon fail, so download a backup each day."
      } else {
        "The register is filling this browser's storage. Open Backup, and clear out old bundles."
      }
    </p>
  }
  if book.is_unreadable {
    <p class="alert danger notice screen-only" role="alert">
      <span>
        "The saved register couldn't be read, so this is the sample. Keep the damaged copy, and restore a backup."
      </span>
      <button class="small" on.click={download_damaged()}>"Download the damaged copy"</button>
    </p>
  } else if book.is_sample {
    <p class="alert notice screen-only">
      <span>"This is a made-up factory, with a few tickets that don't add up. Try anything."</span>
      <button
        class="small"
        on.click={
          _ = await replace_register(Saved { register: Register() }, "Start an empty register?")
        }
      >
        "Start my own register"
      </button>
    </p>
  }
}

pub fn download_damaged() {
  if book.stored_file is some(file) { Files.download(File([file], "piecework-damaged.json")) }
}
