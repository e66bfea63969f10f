// How shares are drawn.
import ../../share/fraction { Fraction }

// A share in full. A long one can break after its slash.
pub view Exact(share: Fraction) {
  <bdi class="exact">
    for i, part in parts_of(share) key i {
      if i > 0 { <wbr/> }
      {part}
    }
  </bdi>
}

fn parts_of(share: Fraction) -> List<Text> {
  text: Text = "{share}"
  if text.size <= 8 { [text] } else { ["{share.numerator}/", "{share.denominator}"] }
}

pub view Share(share: Fraction) {
  <span class="share">
    <b><Exact share={share}/></b> " " <small class="muted">{share.percent_text()}</small>
  </span>
}

pub data Segment { name: Text, share: Fraction, is_behind: Bool }

// The whole lot, owner by owner. Those behind the filing come first, so it can be made if they
// reach past the line.
pub view ShareBar(segments: List<Segment>) {
  <div
    class="share-bar"
    role="img"
    aria-label="The shares behind this filing, against half of the lot"
  >
    for i, segment in segments.sorted_by(it => not it.is_behind) key i {
      <span
        class="segment"
        class.slim={segment.share.percent() < 24.0}
        class.behind={segment.is_behind}
        style.width="{segment.share.percent()}%"
        data-tip="{segment.name}, {segment.share}"
      >
        if segment.share.percent() >= 8.0 {
          <span>
            if has_room(segment.share, wide_bar) {
              <b class.wide-only={not has_room(segment.share, phone_bar)}>
                <Exact share={segment.share}/>
              </b> " "
            }
            <small>{segment.name}</small>
          </span>
        }
      </span>
    }
  </div>
}

// The least width of a bar, in pixels.
const phone_bar = 315.0
const wide_bar = 610.0

// A segment leaves out a share that it has no room for, since the list below has them all. If this
// guess at its width is too low, it wraps.
fn has_room(share: Fraction, bar_width: F64) -> Bool {
  parts_of(share).all(part => 8.5 * F64(part.size) + 16.0 <= bar_width * share.percent() / 100.0)
}

// A bar in little, for a table's row.
pub view Meter(behind: Fraction) {
  <span class="metered">
    <span class="meter" aria-hidden="true"><span style.width="{behind.percent()}%"></span></span>
    <b><Exact share={behind}/></b>
  </span>
}
