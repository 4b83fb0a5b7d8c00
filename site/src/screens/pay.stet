// What would be paid if today were payday.
import time { Date }
import ../book
import ../frame { Frame }
import ../rules/slips { Slip }
import ../words
import ./payroll { Payroll }

pub view Pay(edit through: Date? = none, show: Text = "") at "/pay" in Frame {
  live last_day = min(@through else book.today, book.today)
  live draft = draft_for(@last_day)

  <title>"Pay · Piecework"</title>
  <header class="screen-only">
    <hgroup>
      <h1>"Next pay run"</h1><p>"All that's still unpaid, however long ago it was sewn."</p>
    </hgroup>
    <label class="inline">
      "Work up to"
      <input type="date" max="{book.today}" value={@last_day} on.change={@through = value}/>
    </label>
  </header>
  <Payroll
    slips={@draft}
    heading="Draft, for work up to {words.full_day(@last_day)}"
    file_name="draft-wages-{@last_day}"
    showing={show}
  />
}

fn draft_for(last_day: Date) -> List<Slip> {
  slips.draft(book.current, last_day, book.today) catch _ { panic("that day has come") }
}
