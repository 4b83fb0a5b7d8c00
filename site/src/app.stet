// A garment factory's register of piecework tickets. Each screen has its own address and file.
import widgets/dialog
import ./book
import ./frame { Frame, Missing }
import ./parts/backup
import ./room { BrowserDisk, Disk }
import ./rules/register { Register }
import ./rules/slips
import ./sample
import ./screens/bundle_sheet
import ./screens/bundles
import ./screens/checks
import ./screens/desk
import ./screens/pay
import ./screens/style_sheet
import ./screens/styles
import ./screens/workers

with Disk = BrowserDisk {}

// No run is paid or canceled, and the register isn't replaced, until the clerk has said yes.
claim before book.change_for_good(_, _) { dialog.confirm returned true }
claim before Register.cancel_run(_, _) { dialog.confirm returned true }
claim before book.replace_all(_) { dialog.confirm returned true }

// There's one way to record a run, and the yes has to be to those slips. The draft pays a copy that
// it throws away, and the sample's run is made up.
claim never uses Register.pay except [book.record_run, slips.draft, sample.factory]
claim before book.record_run(seen, _) { pay.agrees_to_pay(seen) returned true }

// Clearing out loses slips, so a backup is always downloaded first.
claim before Register.clear_out(_) { dialog.confirm returned true and backup.download called }

// So is one before the register is replaced, if that loses a run.
claim before book.replace_all(saved) {
  backup.download called
    or any book.runs_lost_by(asked) returned lost { asked == saved and lost.is_empty() }
}

// And so is a register that can't be read.
claim before book.discard_damaged() {
  dialog.confirm returned true and backup.download_damaged called
}

view NotFound() at else in Frame { <Missing what="page"/> }
