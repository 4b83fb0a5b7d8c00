// Enters a claim for work whose ticket was never handed in.
import time { Date }
import widgets/toasts
import ../book
import ../parts/modal { FormButtons, Modal }
import ../parts/worker_options { WorkerOptions }
import ../rules/findings { Gap }
import ../rules/register { HandIn }
import ../rules/units { Number, Pieces }
import ../words

pub view CreditForm(gap: Gap, on.close) {
  fn credit(worker: Number, day: Date, pieces: Pieces) {
    (handed, today) =
      (HandIn { ticket: gap.ticket, worker, work: :sewing, day, pieces }, book.today)
    book.change("crediting ticket {words.ticket(gap.ticket)}", it => it.hand_in(handed, today))
    toasts.show(
      "Credited {words.worker(book.current, worker)} with {words.pieces(pieces)}.",
      kind: :success,
    )
    on.close()
  }

  <Modal title="Who sewed {words.ticket(gap.ticket)}?" on.close={on.close()}>
    // allow(unchecked-edit): The fields only suggest a new claim.
    <form on.submit={credit(form)}>
      <label>
        "Worker"
        <select name="worker" value={findings.usual_worker(book.current, gap.ticket)}>
          <option value="">"Choose a worker"</option>
          <WorkerOptions/>
        </select>
      </label>
      <div class="pair">
        <label>
          "Day of the work"
          <input
            name="day"
            type="date"
            max="{book.today}"
            value={findings.latest_day(book.current, gap)}
          />
        </label>
        <label>"Pieces" <input name="pieces" inputmode="numeric" value="{gap.pieces}"/></label>
      </div>
      <FormButtons accept="Credit" on.cancel={on.close()}/>
    </form>
  </Modal>
}
