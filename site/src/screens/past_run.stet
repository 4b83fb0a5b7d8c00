// A pay run that has been paid.
import icons { Icon }
import router
import widgets/dialog
import ../book
import ../frame { Frame, Missing }
import ../rules/pay_run { Run }
import ../rules/slips
import ../words
import ./payroll { Payroll }

pub view PastRun(number: Int, show: Text = "") at "/pay/{number}" in Frame {
  live paid = slips.of_run(book.current, number)

  if number >= 1 and book.current.runs.get(number - 1) is some(run) {
    <title>"Pay run {number} · Piecework"</title>
    <header class="screen-only">
      <hgroup>
        <h1>"Pay run {number}"</h1>
        <p>
          "Paid on {words.full_day(run.paid_on)}, for work up to {words.full_day(run.through)}."
        </p>
      </hgroup>
      if number == book.current.runs.size and number > book.current.cleared_runs {
        <button class="ghost danger" on.click={await cancel(number, run)}>
          <Icon name={icons.rotate_ccw}/>"Cancel this run"
        </button>
      }
    </header>
    if number <= book.current.cleared_runs {
      <p class="empty">
        "Old bundles have been cleared out, so this run's slips are in the backup that was downloaded then."
      </p>
    } else {
      <Payroll
        slips={@paid}
        heading="Pay run {number}, paid on {words.full_day(run.paid_on)}"
        file_name="wages-{number}-{run.paid_on}"
        showing={show}
      />
    }
  } else {
    <Missing what="pay run"/>
  }
}

fn cancel(number: Int, seen: Run) {
  detail = "Do this only if the money hasn't been handed out. Its tickets will be paid again in the next run."
  if not await dialog.confirm(
    "Cancel pay run {number}?",
    detail: detail,
    accept: "Cancel the run",
    decline: "Keep it",
    is_destructive: true,
  ) {
    return
  }

  await book.cancel_run(number, seen)
  router.replace("/pay")
}

pub view PastRuns() {
  if book.current.runs.is_empty() { return }
  <section class="screen-only" aria-label="Earlier runs">
    <h2>"Earlier runs"</h2>
    <ul class="list">
      for at, run in reverse book.current.runs key at {
        <li>
          <div>
            <a href="/pay/{at + 1}">"Pay run {at + 1}"</a>
            <small>
              "Paid on {words.full_day(run.paid_on)}, for work up to {words.full_day(run.through)}"
            </small>
          </div>
          <strong>{words.taka(run.total())}</strong>
        </li>
      }
    </ul>
  </section>
}
