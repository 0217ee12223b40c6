// Places the hand and the pots along the table, and frames them. Units are millimetres, and the
// table top is at y = 0. The frame zooms to fit, so the hand is the only clue to a pot's size.
import ../rules/pot { Pot }
import ./paths

const aspect = 1.5
const hand_width = 165.0
const hand_height = 200.0
const gap = 30.0

// The shares of the frame's height that are kept for the table, for the space above the hand, and
// for two lines of words above the pots.
const table_share = 0.15
const headroom_share = 0.1
const words_share = 0.14

// `places` has the x of each pot's middle.
pub data Layout { width: F64, height: F64, hand_x: F64, places: List<F64> }

pub fn Layout.of(pots: [Pot]) -> Layout {
  row = hand_width + pots.sum(it => footprint(it) + gap)
  tallest = pots.map(paths.silhouette_height).max() else 0.0
  for_hand = hand_height / (1.0 - table_share - headroom_share)
  for_pots = tallest / (1.0 - table_share - words_share)
  height = max(max(for_hand, for_pots), (row + 2.0 * gap) / aspect)
  width = height * aspect

  // What's spare is shared out between the margins and the gaps.
  space = (width - row) / F64(pots.size + 2)
  var x = space + hand_width, places = List<F64>()
  for shown in pots {
    places.push(x + space + gap / 2.0 + F64(shown.belly) / 2.0)
    x += space + gap + footprint(shown)
  }

  Layout { width, height, hand_x: space + hand_width / 2.0, places }
}

fn footprint(shown: Pot) -> F64 { F64(shown.belly) + paths.handle_reach(shown) }

pub fn Layout.top(self) -> F64 { -@height * (1.0 - table_share) }

// The size of ordinary words, which stay the same on the screen however far the frame zooms.
pub fn Layout.font_size(self) -> F64 { @width / 46.0 }

test "every pot is inside the frame, and clear of the hand and of its neighbour" (
  one: Pot,
  other: Pot,
) {
  layout = Layout.of([one, other])
  (left, right) =
    (layout.places[0] - F64(one.belly) / 2.0, layout.places[1] - F64(other.belly) / 2.0)
  expect layout.hand_x + hand_width / 2.0 < left
  expect left + footprint(one) < right
  expect right + footprint(other) < layout.width
  expect layout.top() < -max(paths.silhouette_height(one), paths.silhouette_height(other))
}
