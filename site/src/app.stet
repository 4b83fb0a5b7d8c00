// A garment factory's register of piecework tickets. Each screen has its own address and file.
import ./frame { Frame, Missing }
import ./screens/bundle_sheet
import ./screens/bundles
import ./screens/checks
import ./screens/desk
import ./screens/pay
import ./screens/style_sheet
import ./screens/styles
import ./screens/workers

view NotFound() at else in Frame { <Missing what="page"/> }
