// A round's pats of butter, which are as large as the text around them.
pub view Pats(count: Int) {
  <span class="pats" role="img" aria-label="{count} of 3 pats of butter">
    for pat in 1..=3 { <i class.earned={pat <= count}></i> }
  </span>
}
