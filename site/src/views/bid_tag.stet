// A small label in the color of a bid.
import ../schedule { Bid, paused }

pub view BidTag(bid: Bid, children: view(), ...span) {
  <span
    class="bid-color"
    class.lowered={bid < 0}
    class.paused={bid == paused}
    style.--strength={bid.abs()}
    ...
  >
    children()
  </span>
}
