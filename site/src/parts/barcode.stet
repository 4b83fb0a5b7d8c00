// Ticket numbers in Code 39, which a hand scanner types into the desk as if it were a keyboard.

// A character is five bars with four spaces between them, each narrow or wide.
table pattern(character: u8) -> Str {
  '0'  => "nnnwwnwnn"
  '1'  => "wnnwnnnnw"
  '2'  => "nnwwnnnnw"
  '3'  => "wnwwnnnnn"
  '4'  => "nnnwwnnnw"
  '5'  => "wnnwwnnnn"
  '6'  => "nnwwwnnnn"
  '7'  => "nnnwnnwnw"
  '8'  => "wnnwnnwnn"
  '9'  => "nnwwnnwnn"
  '-'  => "nwnnnnwnw"
  '*'  => "nwnnwnwnn"
  else => panic("a ticket number has only digits and a dash")
}

const quiet_zone = 10

data Bar { key x: Int, width: Int }

fn bars(text: Str) -> List<Bar> {
  var found = List<Bar>(), x = quiet_zone
  for character in "*{text}*".bytes {
    for at, element in pattern(character).bytes {
      width = if element == 'w' { 3 } else { 1 }
      if at % 2 == 0 { found.push(Bar { x, width }) }
      x += width
    }

    x += 1
  }

  found
}

pub view Barcode(text: Str) {
  width = (text.size + 2) * 16 - 1 + 2 * quiet_zone

  <svg class="barcode" viewBox="0 0 {width} 30" preserveAspectRatio="none" aria-hidden="true">
    for bar in bars(text) { <rect x={bar.x} width={bar.width} height="30"/> }
  </svg>
}

// The standard builds its digits from two wide bars among five, which weigh 1, 2, 4, 7 and 0.
test "each digit's wide bars add up to it, with 11 for zero" {
  for digit in 0..=9 {
    drawn = bars("{digit}")[5..10]
    weights = [0, 1, 2, 3, 4].filter(at => drawn[at].width == 3).map(at => [1, 2, 4, 7, 0][at])
    expect weights.size == 2 and weights.sum() % 11 == digit
    expect drawn[2].x - drawn[1].x - drawn[1].width == 3
  }
}
