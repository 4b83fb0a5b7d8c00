// What would be paid if today were payday.
import icons { Icon }
import router
import time { Date }
import widgets/dialog
import ../book
import ../frame { Frame }
import ../rules/slips { Slip }
import ../words
import ./minimum_form { MinimumForm }
import ./past_run { PastRuns }
import ./payroll { Payroll }

pub view Pay(edit through: Date? = none, show: Text = "") at "/pay" in Frame {
  var is_setting_minimum = false

  live last_day = min(@through else book.today, book.today)
  live draft = draft_for(@last_day)

  <title>"Pay · Piecework"</title>
  <header class="screen-only">
    <hgroup>
      <h1>"Next pay run"</h1><p>"All that's still unpaid, however long ago it was sewn."</p>
    </hgroup>
    <label class="inline">
      "Work up to"
      <input type="date" max="{book.today}" value={@last_day} on.change={@through = value}/>
    </label>
    <button
      class="primary"
      disabled={@draft.all(it => it.days.is_empty())}
      hidden={show != "" and show != "all"}
      on.click={await pay(copy @draft, copy @last_day)}
    >
      <Icon name={icons.stamp}/>"Record as paid"
    </button>
  </header>
  <p class="row screen-only">
    <span class="minimum" class.warning={book.current.minimums.on(@last_day) is none}>
      if book.current.minimums.on(@last_day) is some(minimum) {
        "Each day is topped up to the minimum, which is {words.taka(minimum)} on {words.day(@last_day)}."
      } else {
        "No daily minimum is in force, so nobody is topped up."
      }
    </span>
    <button class="link" on.click={@is_setting_minimum = true}>"Set the minimum"</button>
  </p>
  <Payroll
    slips={@draft}
    heading="Draft, for work up to {words.full_day(@last_day)}"
    file_name="draft-wages-{@last_day}"
    showing={show}
  />
  if show.is_empty() { <PastRuns/> }
  if @is_setting_minimum { <MinimumForm on.close={@is_setting_minimum = false}/> }
}

fn pay(seen: [Slip], through: Date) {
  if not await agrees_to_pay(seen) { return }
  await book.record_run(seen, through)
  router.push("/pay/{book.current.runs.size}")
}

fn agrees_to_pay(seen: [Slip]) -> Bool {
  claim not result or dialog.confirm returned true

  total = words.taka(seen.sum(it => it.total()))
  workers = seen.count(it => not it.days.is_empty()).with_noun("worker", "workers")
  detail = "After this, a ticket that it pays can only be lowered by a correction, and its rate only raised. Held tickets wait for a later run."
  await dialog.confirm("Pay {total} to {workers}?", detail: detail, accept: "Pay")
}

fn draft_for(last_day: Date) -> List<Slip> {
  slips.draft(book.current, last_day, book.today) catch _ { panic("that day has come") }
}
