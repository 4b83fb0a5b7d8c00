// A bar of the pieces claimed or written off on a ticket. Whatever runs past the end of the bundle
// is red.

pub view Shares(size: Int, shares: [Int], written_off: Int) {
  total = shares.sum() + written_off
  length = max(total, size)

  <figure>
    <div class="bar" aria-hidden="true">
      for at, share in shares key at {
        if share > 0 {
          <span class="share" style.width="{F64(share) * 100.0 / F64(length)}%">"{share}"</span>
        }
      }
      if written_off > 0 {
        <span class="share written-off" style.width="{F64(written_off) * 100.0 / F64(length)}%">
          "{written_off} written off"
        </span>
      }
      if total > size {
        <span class="excess" style.width="{F64(total - size) * 100.0 / F64(length)}%"></span>
      }
    </div>
    <figcaption class.over={total > size}>
      "{total} of {size} pieces"
      if total > size { ", which is {total - size} too many" }
    </figcaption>
  </figure>
}
