// A garment factory's register of piecework tickets. Each screen has its own address and file.
import widgets/dialog
import ./book
import ./frame { Frame, Missing }
import ./parts/backup
import ./room { BrowserDisk, Disk }
import ./rules/register { Register }
import ./screens/bundle_sheet
import ./screens/bundles
import ./screens/checks
import ./screens/desk
import ./screens/pay
import ./screens/style_sheet
import ./screens/styles
import ./screens/workers

with Disk = BrowserDisk {}

// No run is paid or canceled, and the register isn't replaced, until the clerk has said yes.
claim before book.change_for_good(_, _) { dialog.confirm returned true }
claim before Register.cancel_run(_, _) { dialog.confirm returned true }
claim before book.replace_all(_) { dialog.confirm returned true }

// Clearing out loses slips, so a backup is always downloaded first.
claim before Register.clear_out(_) { dialog.confirm returned true and backup.download called }

// So is one before the register is replaced, if that loses a run.
claim before book.replace_all(saved) {
  last book.runs_lost_by(saved) returned lost and (lost.is_empty() or backup.download called)
}

// And so is a register that can't be read.
claim before book.discard_damaged() {
  dialog.confirm returned true and backup.download_damaged called
}

view NotFound() at else in Frame { <Missing what="page"/> }
