import icons { Icon }
import ../rules/seals { Seal }

// A seal that's lost, or not won yet, is only an outline.
pub view WaxSeal(seal: Seal, is_kept: Bool) {
  <span class="wax" class.lost={not is_kept}>
    <svg class="blob" viewBox="-25 -25 50 50" aria-hidden="true">
      <path d="M0-23q7-1 10 3 8 1 9 8 5 5 3 12 2 8-4 12-1 8-10 8-6 5-12 2-9 1-12-6-7-4-6-11-3-8 2-13 1-9 9-10 4-6 11-5z"/>
      <circle r="16"/>
    </svg>
    match seal {
      :thrift => <Icon name={icons.hourglass}/>
      :insight => <Icon name={icons.eye}/>
      :tact => <Icon name={icons.handshake}/>
    }
  </span>
}
