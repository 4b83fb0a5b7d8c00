// The workers, in order of card, as the options of a list.
import ../book
import ../rules/units { Number }
import ../words

pub view WorkerOptions(except: Number? = none) {
  for card in book.current.workers.keys().sorted() {
    if card == except { continue }
    <option value="{card}">{words.card_and_name(book.current, card)}</option>
  }
}
