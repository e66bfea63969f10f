// How shares are drawn.
import ../../share/fraction { Fraction }

pub view Share(share: Fraction) {
  <span class="share">
    <b>"{share}"</b> " " <small class="muted">{share.percent_text()}</small>
  </span>
}
