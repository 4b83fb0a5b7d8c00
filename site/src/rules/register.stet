// Everything that the clerk keeps. Other files can read it, but only these methods can change it.
import json { Json }
import time { Date }
import unicode
import ./bundle { Bundle, Label, Ruling }
import ./refusal { Refusal }
import ./style { Style, Work }
import ./ticket { Entry }
import ./units { Number, Pieces }

pub data Worker { name: Text, line: Text = "" }

pub data TicketId { bundle: Number, operation: Number }

// What a worker says that she did.
pub data HandIn { ticket: TicketId, worker: Number, work: Work, day: Date, pieces: Pieces }

pub const repeat_reason = "Same worker, day and pieces as an earlier claim"

pub type Register {
  // Workers are kept by their card numbers.
  pub readonly workers: Map<Number, Worker> = Map(),
  pub readonly styles: Map<Int, Style> = Map(),
  pub readonly bundles: Map<Number, Bundle> = Map(),
  last_id: Int = 0,
}
  // Whatever has been paid got the rate that's in force on the day when it was done.
  claim every _, bundle in @bundles {
    @styles.has(bundle.style) and bundle.was_paid_by(@styles[bundle.style])
  }

pub Register is Json

pub fn Register.new() -> Register { Register {} }

fn Register.new_id(edit self) -> Int {
  @last_id += 1
  @last_id
}

pub fn Register.entries(self) -> List<Entry> {
  @bundles.values().flat_map(bundle => bundle.tickets.values().flat_map(ticket => ticket.entries))
}

// Workers

pub fn Register.add_worker(edit self, card: Number, worker: Worker) {
  if @workers.has(card) { fail Refusal.card_taken }
  @workers[card] = worker
}

pub fn Register.change_worker(edit self, card: Number, worker: Worker) {
  if not @workers.has(card) { fail Refusal.gone }
  @workers[card] = worker
}

pub fn Register.remove_worker(edit self, card: Number) {
  if @entries().any(it => it.worker == card) { fail Refusal.in_use }
  @workers.swap_remove(card)
}

// Styles

pub fn Register.add_style(edit self, style: Style) -> ignorable Int {
  id = @new_id()
  if @styles.has(id) { fail Refusal.code_taken }
  @check_code(id, style.code)
  @styles[id] = style
  id
}

// Every change to a style comes through here, so none can alter what has been paid or lose a claim.
pub fn Register.revise_style(edit self, id: Int, style: Style) {
  if not @styles.has(id) { fail Refusal.gone }
  @check_code(id, style.code)
  bundles = @bundles.values().filter(it => it.style == id)
  if not bundles.all(it => it.fits(style)) { fail Refusal.in_use }
  if not bundles.all(it => it.was_paid_by(style)) { fail Refusal.changes_paid_rate }
  @styles[id] = style
}

fn Register.check_code(self, id: Int, code: Str) {
  key = unicode.name_key(code)
  if @styles.any((other, it) => other != id and unicode.name_key(it.code) == key) {
    fail Refusal.code_taken
  }
}

pub fn Register.remove_style(edit self, id: Int) {
  if @bundles.any((_, it) => it.style == id) { fail Refusal.in_use }
  _ = @styles.swap_remove(id)
}

// Bundles

// Adds `count` bundles that are alike, numbered from `first`, or else adds none.
pub fn Register.cut_bundles(edit self, first: Number, count: Pieces, style: Int, label: Label) {
  if not @styles.has(style) { fail Refusal.gone }
  last = Number.of(first + count - 1) else fail Refusal.out_of_bundle_numbers
  if @bundles.any((number, _) => first <= number <= last) { fail Refusal.bundle_number_taken }
  for number in first..=last { @bundles[number] = Bundle(style, label) }
}

pub fn Register.relabel(edit self, number: Number, label: Label) {
  edit bundle = @bundles.get(number) else fail Refusal.gone
  bundle.relabel(label)
}

pub fn Register.remove_bundle(edit self, number: Number) {
  if @bundles.get(number)?.has_entries() == true { fail Refusal.in_use }
  _ = @bundles.swap_remove(number)
}

// Claims

// A part of a ticket or a repair can be entered twice without overclaiming it, so an exact repeat
// starts out in dispute.
pub fn Register.hand_in(edit self, handed: HandIn, today: Date) {
  HandIn { ticket, worker, work, day, pieces } = handed
  if day > today { fail Refusal.in_future }
  if not @workers.has(worker) or not @has_ticket(ticket) { fail Refusal.gone }

  dispute: Text? = if @is_repeat(handed) { repeat_reason } else { none }
  entry = Entry { id: @new_id(), worker, work, day, claimed: pieces, allowed: pieces, dispute }
  edit bundle = @bundles.get(ticket.bundle) else fail Refusal.gone
  bundle.hand_in(ticket.operation, entry)
}

pub fn Register.has_ticket(self, ticket: TicketId) -> Bool {
  bundle = @bundles.get(ticket.bundle) else return false
  @styles[bundle.style].operation(ticket.operation) is not none
}

fn Register.is_repeat(self, handed: HandIn) -> Bool {
  bundle = @bundles.get(handed.ticket.bundle) else return false
  bundle.ticket(handed.ticket.operation).entries.any(it => {
    (it.worker, it.work, it.day, it.claimed)
      == (handed.worker, handed.work, handed.day, handed.pieces)
  })
}

pub fn Register.withdraw(edit self, ticket: TicketId, id: Int) {
  edit bundle = @bundles.get(ticket.bundle) else fail Refusal.gone
  bundle.withdraw(ticket.operation, id)
}

pub fn Register.dispute(edit self, ticket: TicketId, id: Int, reason: Text?) {
  edit bundle = @bundles.get(ticket.bundle) else fail Refusal.gone
  bundle.dispute(ticket.operation, id, reason)
}

pub fn Register.settle(edit self, ticket: TicketId, rulings: [Ruling]) {
  edit bundle = @bundles.get(ticket.bundle) else fail Refusal.gone
  bundle.settle(ticket.operation, rulings)
}

pub fn Register.write_off(edit self, ticket: TicketId, pieces: Size) {
  edit bundle = @bundles.get(ticket.bundle) else fail Refusal.gone
  bundle.write_off(ticket.operation, pieces)
}
