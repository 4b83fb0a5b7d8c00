// Lowers a claim that has been paid.
import calls
import widgets/toasts
import ../book
import ../rules/lines { Line }
import ../rules/register { correct_in_favor_of }
import ../rules/units { Number }
import ../words
import ./modal { FormButtons }
import ./worker_options { WorkerOptions }

pub view CorrectionForm(line: Line, on.close) {
  fn correct(pieces: Text, reason: Text, worker: Number?) {
    left = pieces.trim().parse_digits(10) else fail calls.invalid("Enter a whole number of pieces.")
    (ticket, id, why, today) = (line.ticket(), line.entry.id, reason.trim(), book.today)
    book.change("correcting ticket {words.ticket(ticket)}", it => if worker is some(card) {
      correct_in_favor_of(edit it, card, ticket, id, left, why, today)
    } else {
      it.correct(ticket, id, left, why)
    })

    toasts.show(
      "Corrected ticket {words.ticket(ticket)}. The next run takes it in.",
      kind: :success,
    )
    on.close()
  }

  name = words.worker(book.current, line.entry.worker)
  work = if line.entry.work == :repair { "repair" } else { "claim" }

  <form aria-label="Correction" on.submit={correct(form)}>
    <p>
      "{name}'s {work} of {words.day(line.entry.day)} stands at {words.pieces(line.entry.allowed)}. "
      "What's taken back becomes her debt."
    </p>
    <label>
      "Pieces that she really did"
      <input name="pieces" inputmode="numeric" autocomplete="off" autofocus/>
    </label>
    <label>
      "Reason" <input name="reason" autocomplete="off" placeholder="It goes on her slip"/>
    </label>
    <label>
      "Who did the rest"
      <select name="worker" aria-label="Who did the rest">
        <option value="">"Leave them unclaimed"</option>
        <WorkerOptions except={line.entry.worker}/>
      </select>
      <small>"She gets a new claim, so don't name someone who has already claimed them."</small>
    </label>
    <FormButtons accept="Correct" on.cancel={on.close()}/>
  </form>
}
